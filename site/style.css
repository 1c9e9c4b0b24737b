@import "stet/look";

@palette { color: #2f5d46; gray: warm }

:root {
  --font-heading: "Iowan Old Style", Palatino, Georgia, "Liberation Serif", serif;
  --font-sans: -apple-system, "Segoe UI", Roboto, "Liberation Sans", sans-serif;
  --background: light-dark(#f5f0de, #1c1b17);
  --paper: #fffcf2;
  --rule: #ddd5b9;

  /* The map is as large as fits under the top bar, with room for the pilots beside it. */
  --map-width: min(100vw - 380px, max(100dvh - 84px, 400px) * 1.5);
}

h2, h3 { font-family: var(--font-heading) }
dialog { background: var(--paper) }
dialog h2 { font-size: 1.5rem }

.page { display: grid; gap: 10px; max-width: calc(var(--map-width) + 520px); margin: auto; padding: 10px 14px }
main { display: grid; grid-template-columns: var(--map-width) minmax(0, 1fr); gap: 14px; align-items: start }
main.evening { grid-template-columns: repeat(2, minmax(0, 1fr)) }
.stage { position: relative; container-type: inline-size }
aside { display: flex; flex-direction: column; gap: 6px; height: max(100dvh - 84px, 400px) }

@media (max-width: 900px) {
  .page { max-width: none; padding: 8px }
  aside { height: auto }
  .page, main, main.evening { grid-template-columns: minmax(0, 1fr) }
}

/* On a phone, the map stays in view while the pilots scroll under it. */
@media (max-width: 900px) and (orientation: portrait) {
  main:not(.evening) { display: flex; flex-direction: column; align-items: stretch }
  main:not(.evening) .stage { position: sticky; top: 0; z-index: 1 }
}
