main {
  --picture-height: clamp(7rem, 19dvh, 13rem);
  display: grid;
  grid-template-columns: minmax(0, 1fr);
  align-content: start;
  gap: 0.75rem;
  max-width: 96rem;
  min-height: 100dvh;
  margin-inline: auto;
  background: none;
  padding: 0.75rem 1.25rem 1rem;
}

header {
  display: flex;
  align-items: center;
  gap: 0.25rem;
}

h1 {
  margin: 0 auto 0 0;
  font-size: clamp(1.1rem, 4.6vw, 1.75rem);
  font-weight: 500;
}

h1 em { color: var(--primary-text); }

/* This leaves room for one row of the sheet. It mustn't follow the panel's height, or the easel
   would change size under a stroke. The easel's height sets its scale, so it's no taller than it's
   wide, or she would be cut off at the sides. */
.studio {
  --easel-width: calc(min(100vw, 96rem) - 23.25rem);
  height: clamp(25rem, 100dvh - 1.1 * var(--picture-height) - 10.1rem, var(--easel-width));
  display: grid;
  grid-template-columns: minmax(0, 1fr) 20rem;
  gap: 0.75rem;
}

@media (max-width: 50rem) {
  main { --picture-height: 7.5rem; padding-inline: 0.6rem; }
  .studio { height: auto; grid-template-columns: minmax(0, 1fr); }
}

/* A printout is just the reference sheet. */
@media print {
  main { display: block; min-height: 0; }
  .studio, header button { display: none; }
}
