.bench {
  overflow: hidden;
  container-type: inline-size;
}

.stage { padding: 1rem 0.5rem 0; background: radial-gradient(60% 90% at 50% 30%, #ffffff1f, transparent) }
.caption { margin: 0; max-width: none; padding: 0.6rem 1rem; background: #0005; text-align: center }

.tiles {
  display: flex;
  flex-wrap: wrap;
  justify-content: center;
  gap: 0.9rem 0.4rem;
  margin: 0;
  padding: 1rem 0.6rem;
  list-style: none;
}

.tile { display: grid; justify-items: center; gap: 0.25rem; width: calc(100% / 6 - 0.35rem); margin: 0 }
@container (min-width: 47rem) { .tile { width: calc(100% / 12 - 0.4rem) } }

.tile.is-sound { --brass: #b9bdb4; --brass-dark: #62675f }
.tile.away > :global(svg) { opacity: 0.25 }

.suspicion { font-size: 0.78rem; font-weight: 600 }
.is-heavy .suspicion { color: #ffb59c }
.is-light .suspicion { color: #a9d6ff }
.is-sound .suspicion { color: #c3ccc2; font-weight: 400 }

.sides { display: flex; gap: 1px; width: 100%; max-width: 5rem; border-radius: 0.4rem }
.sides button { display: grid; flex: 1; place-items: center; height: 2.2rem; background: #ffffff24; color: inherit }
.sides button:first-child { border-radius: 0.4rem 0 0 0.4rem }
.sides button:last-child { border-radius: 0 0.4rem 0.4rem 0 }
.sides button:enabled:hover { background: #ffffff45 }
.sides button:enabled[aria-pressed=true] { background: var(--brass); color: #33230a }
.sides button:disabled { opacity: 0.35 }
.sides button:focus-visible { outline: 2px solid #fff; outline-offset: 1px }

.controls { display: flex; flex-wrap: wrap; align-items: center; justify-content: end; gap: 0.5rem }
.controls > p { flex: 1 1 21rem; max-width: none; margin: 0; min-height: 1lh }
