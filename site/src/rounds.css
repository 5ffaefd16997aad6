.rounds { display: grid; gap: 0.75rem; padding: 0; list-style: none }

.round {
  display: grid;
  grid-template-columns: repeat(auto-fit, minmax(min(20rem, 100%), 1fr));
  align-items: center;
  gap: 1rem 2.5rem;
  margin: 0;
  --gap: 0.7rem;
}

.round h3 { margin: 0.1rem 0 0; font-size: 1.05rem }
.byline { overflow-wrap: anywhere }

.choices { display: grid; gap: 0.3rem; margin: 0; color: var(--muted-foreground); font-size: 0.9em }
.choices > div { display: grid; grid-template-columns: 5.5rem 1fr 4.5rem; align-items: center; gap: 0.5rem }
.choices dt, .choices dd { margin: 0; color: inherit; font-weight: inherit }
.choices .given { color: var(--foreground); font-weight: 600 }
.bar { height: 0.55rem; border-radius: 1rem; background: var(--muted) }
.bar span { display: block; height: 100%; border-radius: inherit; background: var(--muted-foreground); opacity: 0.45 }
.given .bar span { background: var(--brass-dark); opacity: 1 }

.chart { display: grid; gap: 3px }
.chart > div { display: flex; align-items: center; gap: 3px }
.chart small { flex: none; width: 2.6rem; color: var(--muted-foreground) }

.chart span {
  display: grid;
  flex: 0 1 2.1rem;
  min-width: 0;
  place-items: center;
  aspect-ratio: 1;
  border: 1px dashed var(--border);
  border-radius: 0.3rem;
  color: color-mix(in srgb, var(--muted-foreground) 45%, transparent);
  font: 700 0.95rem var(--font-heading);
}

.chart .fits { border: 1px solid var(--brass-dark); background: var(--brass); color: #33230a }

.chart .cut {
  border: 1px solid light-dark(#e2b4a8, #7c4034);
  background: linear-gradient(135deg, transparent 47%, #c8452d99 47% 53%, transparent 53%) light-dark(#fcece7, #3a211c);
  color: light-dark(#8f2d19, #ffb9a8);
}

/* No weighing ruled this out, so it's a dot and has no letter. */
.chart .barred {
  border-color: transparent;
  background: radial-gradient(circle, var(--muted-foreground) 1.5px, transparent 2.5px);
}

.legend { display: flex; flex-wrap: wrap; gap: 0.2rem 0.85rem; font-size: 0.85em }
.legend small { display: flex; align-items: center; gap: 0.35rem; width: auto; font-size: inherit }
.legend span { flex: none; width: 0.9rem; border-radius: 0.2rem }
