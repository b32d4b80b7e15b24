.lineup {
  /* The beam is the last 11 of a picture's 216 centimeters. */
  --beam-strip: linear-gradient(transparent 94.9%, var(--beam) 0);
  padding: 0.55rem 0.85rem 0.35rem;
  border: 1px solid var(--border);
  border-radius: 14px;
  outline: none;
  background: var(--paper);
}

header { display: flex; flex-wrap: wrap; align-items: baseline; gap: 0.25rem 0.75rem; margin-bottom: 0.4rem; }
h2 { margin: 0; font-size: 1.15rem; }
.tally { margin: 0; color: var(--muted-foreground); }
.actions { display: flex; flex-wrap: wrap; gap: 0.2rem; align-self: center; margin-left: auto; }

/* With no gap between them, the poses' strips join up into one beam. */
.lineup .poses { display: flex; flex-wrap: wrap; gap: 0.6rem 0; }

.lineup .poses :global(li) {
  position: relative;
  display: block;
  flex: 1 1 auto;
  margin: 0;
  padding: 0;
  border: 0;
  background: none;
  box-shadow: none;
  break-inside: avoid;
}

.pose {
  display: block;
  width: 100%;
  padding: 0;
  border-radius: 9px 9px 0 0;
  background: var(--beam-strip);
  print-color-adjust: exact;
}

.pose:hover { background-color: #f9f3e7; }
.pose[aria-pressed="true"] { background-color: #f7ead3; }
.pose svg { display: block; height: var(--picture-height); margin: auto; overflow: visible; }

/* Her shares hang below the picture, by up to a tenth of its height. */
.caption {
  margin: calc(var(--picture-height) / 10 + 2px) 0.4rem 0;
  font-size: 0.82rem;
  text-align: center;
  white-space: nowrap;
}

.caption b { margin-left: 0.2em; color: var(--steady); }
.caption .unsteady { color: var(--unsteady); }

.remove { position: absolute; top: 0.15rem; right: 0.15rem; }
.poses :global(.sortable-handle) { position: absolute; top: 0; left: 0; }

/* A pose's own buttons show while it's open, pointed at or focused. A tap's own hover and focus
   don't count, since they come before its click, which would land on a button that wasn't there. */
.poses :global(li:not(:hover, :focus-within, :has([aria-pressed="true"])) > :is(.remove, .sortable-handle)),
.touched .poses :global(li:not(:has(:focus-visible, [aria-pressed="true"])) > :is(.remove, .sortable-handle)) {
  opacity: 0;
  pointer-events: none;
}

.bare {
  display: grid;
  place-items: center;
  height: var(--picture-height);
  margin: 0 0 1.5rem;
  background: var(--beam-strip);
  color: var(--muted-foreground);
}

@media (max-width: 30rem) {
  .actions .ghost :global(svg) { display: none; }
}

@media print {
  .lineup { --picture-height: 5.5cm; padding: 0; border: 0; background: none; }
  .actions, .remove, .poses :global(.sortable-handle) { display: none; }
  .lineup .pose { background-color: transparent; }
}
