main {
  display: grid;
  grid-template-rows: auto 1fr auto;
  gap: 0.75rem;
  max-width: 96rem;
  min-height: 100dvh;
  margin-inline: auto;
  padding: 0.75rem 1.25rem 1rem;
}

header {
  display: flex;
  align-items: center;
  gap: 0.25rem;
}

h1 {
  margin: 0 auto 0 0;
  font-size: clamp(1.1rem, 4.6vw, 1.75rem);
  font-weight: 500;
}

h1 em { color: var(--primary-text); }
