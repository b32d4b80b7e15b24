.beam-clip { position: absolute; }

/* The pale edge keeps a share readable in front of a trestle. */
.shares {
  font-weight: 600;
  text-anchor: middle;
  paint-order: stroke;
  stroke: var(--paper);
  stroke-width: 2;
  stroke-linejoin: round;
}

.wobbling {
  --tip: var(--reach);
  animation: wobble 1.5s ease-in-out infinite;
}

.wobbling.leftward { --tip: calc(-1 * var(--reach)); }

@keyframes wobble {
  0%, 55%, 100% { rotate: 0deg; }
  30% { rotate: var(--tip); }
  75% { rotate: calc(var(--tip) / 2); }
}

@media (prefers-reduced-motion: reduce), print {
  .wobbling { animation: none; }
}
