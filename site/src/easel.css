.easel {
  position: relative;
  overflow: hidden;
  border: 1px solid var(--border);
  border-radius: 14px;
  background: radial-gradient(ellipse at 50% 60%, #fffefb 30%, #faf3e5);
}

#easel {
  position: absolute;
  width: 100%;
  height: 100%;
  cursor: crosshair;
  touch-action: none;
  user-select: none;
}

#easel :global(*) { pointer-events: none; }

.trestle { fill: #8d8379; }
.underside { fill: #0000001f; }

.gripping #easel { cursor: grab; }

.guide {
  fill: none;
  stroke: var(--chalk);
  stroke-width: 1.6;
  stroke-dasharray: 1 5;
  stroke-linecap: round;
  opacity: 0.55;
}

.guide-start { fill: var(--chalk); }

@media (prefers-reduced-motion: no-preference) {
  .guide { animation: climb 0.5s linear infinite; }
}

@keyframes climb {
  to { stroke-dashoffset: -6; }
}

.hint {
  position: absolute;
  inset: 0.7rem 0.4rem auto;
  margin: 0;
  color: var(--chalk);
  font: italic clamp(0.85rem, 1.5vw, 1.2rem) var(--font-heading);
  text-align: center;
  pointer-events: none;
}

.gripping .hint { color: var(--crayon); }

@media (max-width: 50rem) {
  .easel { height: min(94vw, 80svh); }
}
