aside {
  display: flex;
  flex-direction: column;
  gap: 0.7rem;
  overflow-y: auto;
  padding: 0.85rem;
  border: 1px solid var(--border);
  border-radius: 14px;
  outline: none;
  background: var(--paper);
}

h2, p { margin: 0; }

.verdict {
  --tone: #6b5d52;
  display: grid;
  grid-template-columns: 1fr auto;
  align-items: center;
  gap: 0.15rem;
  padding: 0.65rem 0.85rem;
  border-radius: 9px;
  background: color-mix(in srgb, var(--tone) 9%, transparent);
}

.verdict.steady { --tone: var(--steady); }
.verdict.unsteady { --tone: var(--unsteady); }
.verdict h2 { color: var(--tone); font-size: 1.55rem; line-height: 2.1rem; }
.verdict p { grid-column: 1 / -1; min-height: 2lh; }

.controls {
  display: grid;
  grid-template-columns: 1fr 1fr;
  align-items: center;
  gap: 0.5rem;
}

.switches, #stance-label, .segmented { grid-column: 1 / -1; }
#stance-label { margin-bottom: -0.3rem; }
.segmented { display: flex; width: 100%; }
.segmented button { flex: auto; padding-inline: 0.25rem; white-space: nowrap; }

.switches { display: flex; flex-wrap: wrap; justify-content: space-between; gap: 0.5rem; }

.limbs { margin: 0; padding: 0; list-style: none; }
.limbs li { display: flex; align-items: center; gap: 0.55rem; height: 1.8rem; margin: 0; }
.limbs li::before { content: ""; width: 1rem; height: 0.3rem; border-radius: 1rem; background: var(--tone); }
.limbs span { flex: 1; }
.limbs span::first-letter { text-transform: uppercase; }
.share { color: var(--steady); font-variant-numeric: tabular-nums; }

.by-support, .by-second { --tone: var(--steady); }
.by-line { --tone: var(--chalk); }
.by-stroke { --tone: var(--crayon); }
.by-balance { --tone: #bdb2a5; }

.strained { color: #85560a; font-size: 0.82rem; }
.tip { margin-top: auto; color: var(--muted-foreground); font-size: 0.82rem; }
