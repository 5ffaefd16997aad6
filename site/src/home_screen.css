.tray-cards {
  display: grid;
  grid-template-columns: repeat(auto-fill, minmax(min(20rem, 100%), 1fr));
  gap: 1rem;
  padding: 0;
  list-style: none;
}

.tray-cards:empty { display: none }
.tray-cards > li {
  position: relative;
  display: grid;
  grid-template: 3.75rem 1fr auto / minmax(0, 1fr);
  margin: 0;
  --weight-size: 1.6rem;
  --gap: 0.75rem;
}

.tray-cards h2 { margin: 0 0 0.2rem }
.tray-cards .badge { max-width: 100%; height: auto; white-space: normal; overflow-wrap: anywhere }
.tray-cards > li:hover { border-color: var(--brass-dark) }
.tray-cards h2 a { color: inherit; text-decoration: none }

/* The title's link covers its whole card. */
.tray-cards h2 a::after { content: ""; position: absolute; inset: 0 }

.closed > li {
  display: grid;
  grid-template-columns: minmax(0, 1fr);
  align-items: center;
  justify-items: start;
  gap: 0.3rem 1rem;
}

@media (min-width: 48rem) { .closed > li { grid-template-columns: 1fr 1fr 7rem } }
.closed a { font-weight: 600 }
.winners { display: flex; align-items: center; gap: 0.4rem }
.winners :global(svg) { flex: none; color: var(--primary-text) }
