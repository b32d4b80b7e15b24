.easel {
  position: relative;
  min-height: 24rem;
  overflow: hidden;
  border: 1px solid var(--border);
  border-radius: 14px;
  background: radial-gradient(ellipse at 50% 60%, #fffefb 30%, #faf3e5);
}

#easel {
  position: absolute;
  width: 100%;
  height: 100%;
  cursor: crosshair;
  touch-action: none;
  user-select: none;
}

#easel :global(*) { pointer-events: none; }

.trestle { fill: #8d8379; }
.underside { fill: #0000001f; }

.gripping #easel { cursor: grab; }

.handles { fill: var(--crayon); stroke: var(--paper); stroke-width: 0.8; }

.halo {
  fill: none;
  stroke: var(--crayon);
  stroke-width: 22;
  stroke-linecap: round;
  stroke-linejoin: round;
  opacity: 0.2;
}

.hint {
  position: absolute;
  inset: 0.7rem 1rem auto;
  margin: 0;
  color: var(--chalk);
  font: italic clamp(0.95rem, 1.5vw, 1.2rem) var(--font-heading);
  text-align: center;
  pointer-events: none;
}

.gripping .hint { color: var(--crayon); }
