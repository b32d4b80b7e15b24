.handles { fill: var(--crayon); stroke: var(--paper); stroke-width: 0.8; }

.halo {
  fill: none;
  stroke: var(--crayon);
  stroke-width: 22;
  stroke-linecap: round;
  stroke-linejoin: round;
  opacity: 0.2;
}
