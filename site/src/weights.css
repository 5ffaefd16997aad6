.weight { display: block; width: var(--weight-size, 2.25rem); min-width: 0 }

.weight-shape path { fill: var(--brass); stroke: var(--brass-dark); stroke-width: 1.2 }
.weight-shape .shine { fill: none; stroke: #fff9; stroke-width: 2; stroke-linecap: round }
.weight-shape text { fill: #33230a; font: 700 19px var(--font-heading); text-anchor: middle }

.tray-picture {
  display: flex;
  align-items: end;
  justify-content: center;
  gap: 0.2rem;
  padding: 1rem 0.75rem 0.5rem;
  border-radius: var(--radius);
  border-bottom: 5px solid var(--wood);
  background: var(--felt);
}
