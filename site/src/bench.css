.bench {
  overflow: hidden;
  container-type: inline-size;
}

.stage { padding: 1rem 0.5rem 0; background: radial-gradient(60% 90% at 50% 30%, #ffffff1f, transparent) }

.caption-band { display: grid; align-items: center; padding: 0.6rem 1rem; background: #0005 }
.caption-band::before { content: attr(data-longest); grid-area: 1 / 1; visibility: hidden; font-weight: 600 }
.caption { grid-area: 1 / 1; margin: 0; max-width: none; text-align: center }

.tiles {
  display: flex;
  flex-wrap: wrap;
  justify-content: center;
  gap: 0.9rem 0.4rem;
  margin: 0;
  padding: 1rem 0.6rem;
  list-style: none;
}

.tile { display: grid; justify-items: center; gap: 0.25rem; width: calc(100% / 6 - 0.35rem); margin: 0 }
@container (min-width: 47rem) { .tile { width: calc(100% / 12 - 0.4rem) } }

.tile.is-sound { --brass: #b9bdb4; --brass-dark: #62675f }
.tile.away > :global(svg) { opacity: 0.25 }

.suspicion { font-size: 0.78rem; font-weight: 600 }
.is-heavy .suspicion { color: #ffb59c }
.is-light .suspicion { color: #a9d6ff }
.is-sound .suspicion { color: #c3ccc2; font-weight: 400 }

.sides { display: flex; gap: 1px; width: 100%; max-width: 5rem; border-radius: 0.4rem }
.sides button { display: grid; flex: 1; place-items: center; height: 2.2rem; background: #ffffff24; color: inherit }
.sides button:first-child { border-radius: 0.4rem 0 0 0.4rem }
.sides button:last-child { border-radius: 0 0.4rem 0.4rem 0 }
.sides button:enabled:hover { background: #ffffff45 }
.sides button:enabled[aria-pressed=true] { background: var(--brass); color: #33230a }
.sides button:disabled { opacity: 0.35 }
.sides button:focus-visible { outline: 2px solid #fff; outline-offset: 1px }

/* The hint's length changes with the turn, so it goes beside the buttons or under them. */
.controls { position: relative; display: flex; flex-wrap: wrap-reverse; align-items: start; justify-content: end; gap: 0.5rem }
.controls > p { flex: 1 1 21rem; max-width: none; margin: 0.4rem 0 0; min-height: 1lh }

.buttons { display: flex; flex-wrap: wrap; justify-content: end; gap: 0.5rem }
.out-of-turn { visibility: hidden }

/* A page that's scrolled to its end slides down when what's below the buttons gets shorter. This
   keeps the end out of reach while they're in view. */
.buttons::after { content: ""; position: absolute; top: 0; width: 1px; height: calc(100vh + 3rem); visibility: hidden }
