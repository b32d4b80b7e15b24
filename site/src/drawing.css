.wobbling {
  --tip: 5deg;
  animation: wobble 1.5s ease-in-out infinite;
}

.wobbling.leftward { --tip: -5deg; }

@keyframes wobble {
  0%, 55%, 100% { rotate: 0deg; }
  30% { rotate: var(--tip); }
  75% { rotate: calc(var(--tip) / 2); }
}

@media (prefers-reduced-motion: reduce), print {
  .wobbling { animation: none; }
}
