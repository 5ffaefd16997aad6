.weight { display: block; width: var(--weight-size, 2.25rem); min-width: 0 }

.weight-shape.is-sound { --brass: #b9bdb4; --brass-dark: #62675f }
.weight-shape path { fill: var(--brass); stroke: var(--brass-dark); stroke-width: 1.2 }
.weight-shape .shine { fill: none; stroke: #fff9; stroke-width: 2; stroke-linecap: round }
.weight-shape text { fill: #33230a; font: 700 19px var(--font-heading); text-anchor: middle }

.tray-picture {
  display: flex;
  align-items: end;
  justify-content: center;
  gap: 0.2rem;
  padding: 1rem 0.75rem 0.5rem;
  border-radius: var(--radius);
  border-bottom: 5px solid var(--wood);
  background: var(--felt);
}

.marked { flex-wrap: wrap; align-items: start; gap: 0.75rem 0.2rem; margin: 0; list-style: none }
.marked li { display: grid; justify-items: center; gap: 0.25rem; width: 4rem; margin: 0 }

.mark { color: #f4eddc; font-size: 0.78rem; font-weight: 600; line-height: 1.2; text-align: center }
.is-heavy .mark { color: #ffb59c; max-width: 3.1em }
.is-light .mark { color: #a9d6ff; max-width: 2.9em }
.is-either .mark, .is-sound .mark { color: #c3ccc2; font-weight: 400 }
