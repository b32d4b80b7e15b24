@import "stet/look";

@palette { color: #c8431d; gray: warm }

/* The page is a sheet of sketching paper, so it stays light. Each view's own styles are beside it. */
:root {
  --font-heading: "Iowan Old Style", "Palatino Linotype", Palatino, Georgia, serif;
  --paper: #fffdf8;
  --beam: #dcb482;
  --chalk: #c8431d;
  --crayon: #7a45d1;
  --steady: #1d7a46;
  --unsteady: #c2183f;
}

h2 { font-family: var(--font-heading); }

@media screen {
  body { background: #f3ecdf; }
}
