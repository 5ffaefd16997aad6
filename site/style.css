@import "stet/look";

/* Brass and ink. The build works out the page's other colors from this one. */
@palette { color: #9a6a12; gray: warm; buttons: ink }

:root {
  --font-heading: "Iowan Old Style", "Palatino Linotype", Palatino, Charter, Georgia, serif;
  --brass: #e0b653;
  --brass-dark: #8a6417;
  --wood: #6b4423;
  --felt: light-dark(#1f4a3c, #17372d);
}

h2 { font-family: var(--font-heading); font-size: 1.25rem }
h1, h2, h3, p { overflow-wrap: anywhere }
.note { max-width: 48rem; white-space: pre-line }
.brand { font-family: var(--font-heading) }

/* The green cloth that the balance stands on. */
.felt {
  border-radius: calc(var(--radius) * 1.5);
  border-bottom: 6px solid var(--wood);
  background: var(--felt);
  color: #f4eddc;
}

.columns { --gap: 2.5rem }
.columns > * { --gap: 1rem }
.short-form { max-width: 28rem }

.sign-in { width: 100%; max-width: 24rem; margin-inline: auto }
.signed-out { visibility: hidden }
.sign-in-again { width: 26rem; border: 0; background: none; box-shadow: none }
.sign-in-again[open] { display: grid; gap: 1rem }
.sign-in-again > .row { order: -1 }
.sign-in-again::backdrop { background: var(--background) }
fieldset[name=code] { display: contents }

/* A player's own team stands out in a table. */
tr:has(.mine) { --row-background: color-mix(in srgb, var(--brass) 16%, var(--background)) }

/* A long word in a name or a title would otherwise push the figures beside it out of sight. */
td.wrap { overflow-wrap: anywhere }

/* The standings and the league stay tables on a phone, so their cells have to be tighter. */
@media (max-width: 40rem) {
  main table :is(th, td) { min-width: 0; padding-inline: 0.3rem }
}
