.playing { display: grid; grid-template-columns: minmax(0, 1fr); gap: 1.5rem; align-items: start }
@media (min-width: 60rem) { .playing { grid-template-columns: minmax(0, 1fr) 19rem } }

.turns { --gap: 0.75rem }
.turns.mine { border-color: var(--brass-dark); box-shadow: inset 0 4px var(--brass) }
.turns button { white-space: normal; overflow-wrap: anywhere }

.queue { display: flex; flex-wrap: wrap; gap: 0.4rem 0.9rem; margin: 0; padding: 0; list-style: none }
.queue li { display: flex; align-items: center; gap: 0.4rem; margin: 0; overflow-wrap: anywhere }
.queue li:first-child { font-weight: 600 }
