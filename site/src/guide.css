.welcome {
  display: grid;
  grid-template-columns: minmax(0, 1fr);
  align-content: center;
  align-items: center;
  gap: 2rem 3rem;
  max-width: 64rem;
  min-height: 100dvh;
  margin-inline: auto;
  padding: 1rem;
}

@media (min-width: 52rem) { .welcome { grid-template-columns: minmax(0, 1fr) 22rem } }

.poster {
  display: grid;
  gap: 1rem;
  padding: 1.5rem 1.5rem 0;
}

.poster h1 { margin: 0; font-size: clamp(1.8rem, 6vw, 2.8rem) }
.poster p { font-size: 1.1rem }

.steps { display: grid; align-content: start; gap: 1.5rem; margin: 0; padding-inline-start: 1.75rem }
.steps li::marker { color: var(--primary-text); font: 700 1.25rem var(--font-heading) }
