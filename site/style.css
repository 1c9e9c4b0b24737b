@import "stet/look";

@palette { color: #2f5d46; gray: warm }

:root {
  --font-heading: "Iowan Old Style", Palatino, Georgia, "Liberation Serif", serif;
  --font-sans: -apple-system, "Segoe UI", Roboto, "Liberation Sans", sans-serif;
  --background: light-dark(#f5f0de, #1c1b17);
  --paper: #fffcf2;
  --rule: #ddd5b9;

  /* The map is as large as fits under the top bar, with room for the pilots beside it. */
  --map-width: min(100vw - 380px, max(100dvh - 84px, 400px) * 1.5);
}

h2, h3 { font-family: var(--font-heading) }
dialog { background: var(--paper) }
dialog h2 { font-size: 1.5rem }

.page { display: grid; gap: 10px; max-width: calc(var(--map-width) + 520px); margin: auto; padding: 10px 14px }
main { display: grid; grid-template-columns: var(--map-width) minmax(0, 1fr); gap: 14px; align-items: start }
main.evening { grid-template-columns: repeat(2, minmax(0, 1fr)) }
.stage { position: relative; display: grid; gap: 6px; container: stage / inline-size }
aside, .readouts { display: flex; flex-direction: column; gap: 6px }
aside { container-type: inline-size; height: max(100dvh - 84px, 400px) }

/* This has room for the chart and some calls whatever it shows, or else cards that are scrolled to
   their end would move as it shrank. */
.readouts { flex: 1 0 auto; height: calc(25cqw + var(--radio-height, 50px)); overflow-anchor: none }

@media (max-width: 900px) {
  .page { max-width: none; padding: 8px }
  aside { height: auto }
  .page, main, main.evening { grid-template-columns: minmax(0, 1fr) }
}

/* On a phone, the map stays in view while the pilots scroll under it. */
@media (max-width: 900px) and (orientation: portrait) {
  main:not(.evening) { display: flex; flex-direction: column; align-items: stretch; gap: 6px }
  main:not(.evening) .map { position: sticky; top: 0; z-index: 1 }
  aside { --radio-height: 17rem }
  .stage { display: contents }
}

/* On a phone that's on its side, the top bar stays too, and the pilots scroll beside the map. */
@media (orientation: landscape) and ((max-width: 900px) or (max-height: 500px)) {
  .page { grid-template-rows: auto minmax(0, 1fr); gap: 2px; height: 100dvh; padding: 2px 0 0 }
  .page > header { margin-inline: 8px }
  main { container-type: size; gap: 6px 8px; align-content: start; padding: 2px 8px 6px; overflow-y: auto }
  main, main.evening { grid-template-columns: auto minmax(0, 1fr) }
  aside { height: auto; --radio-height: 6rem }
  .stage { display: contents }
  main.evening .map { width: min(100cqw - min(390px, 64cqw), 150cqh) }
  main:not(.evening) .map { position: sticky; top: 0; grid-row: span 2; width: min(100cqw - min(350px, 50cqw), 150cqh) }
}
