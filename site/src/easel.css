.easel {
  position: relative;
  min-height: 24rem;
  overflow: hidden;
  border: 1px solid var(--border);
  border-radius: 14px;
  background: radial-gradient(ellipse at 50% 60%, #fffefb 30%, #faf3e5);
}

#easel {
  position: absolute;
  width: 100%;
  height: 100%;
  cursor: crosshair;
  touch-action: none;
  user-select: none;
}

#easel :global(*) { pointer-events: none; }

.trestle { fill: #8d8379; }
.underside { fill: #0000001f; }
