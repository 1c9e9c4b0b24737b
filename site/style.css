@import "stet/look";

@palette { color: #2f5d46; gray: warm }

:root {
  --font-heading: "Iowan Old Style", Palatino, Georgia, "Liberation Serif", serif;
  --font-sans: -apple-system, "Segoe UI", Roboto, "Liberation Sans", sans-serif;
  --background: light-dark(#f5f0de, #1c1b17);
  --paper: #fffcf2;
  --rule: #ddd5b9;

  /* In the wide layout, the map is as large as fits under the top bar, with the cards beside it. */
  --under-top-bar: max(100dvh - 84px, 400px);
  --map-width: min(100vw - 380px, var(--under-top-bar) * 1.5);
}

h2, h3 { font-family: var(--font-heading) }
dialog { background: var(--paper) }
dialog h2 { font-size: 1.5rem }

.page { display: grid; grid-template-columns: minmax(0, 1fr); max-width: calc(var(--map-width) + 520px); margin: auto }
main { display: grid; align-items: start }
aside, .readouts { display: flex; flex-direction: column; gap: 6px }
aside { container-type: inline-size }

/* This has room for the chart and some calls whatever it shows, or else cards that are scrolled to
   their end would move as it shrank. The chart is as wide as the aside, and a quarter as high, since
   barogram.stet draws it 360 by 90. */
.readouts {
  --chart-height: 25cqw;
  flex: 1 0 auto;
  height: calc(var(--chart-height) + var(--radio-height));
  overflow-anchor: none;
}

/* Every window has just one of the three layouts below.

   The stage holds the map and the tip. It's only a box in the wide layout, where the tip can lie on
   the map. In the other two the map sticks while the tip and the cards scroll. A sticky box can't
   leave its parent, so `display: contents` takes the stage away and makes main the parent of all. */

/* Wide: the cards scroll in a column beside the map. */
@media (width > 900px) and (height > 500px) {
  .page { gap: 10px; padding: 10px 14px }
  main { gap: 14px }
  main:not(.evening) { grid-template-columns: var(--map-width) minmax(0, 1fr) }
  main.evening { grid-template-columns: repeat(2, minmax(0, 1fr)) }
  .stage { position: relative; display: grid; gap: 6px; container: stage / inline-size }
  aside { height: var(--under-top-bar); --radio-height: 50px }
}

/* Upright: the page scrolls, and the cards go under the map. By day main isn't a grid, since the map
   could then only stick within its own row. */
@media (orientation: portrait) and (width <= 900px) {
  .page { gap: 10px; padding: 8px }
  main:not(.evening) { display: flex; flex-direction: column; align-items: stretch; gap: 6px }
  main:not(.evening) .map { position: sticky; top: 0; z-index: 1 }
  main.evening { grid-template-columns: minmax(0, 1fr); gap: 14px }
  .stage { display: contents }
  aside { --radio-height: 17rem }
}

/* Sideways: the top bar stays too, and main scrolls. The map is as large as fits in main, less the
   room for the cards or the results. 150cqh is the width at which it's as high as main. */
@media (orientation: landscape) and ((width <= 900px) or (height <= 500px)) {
  .page { grid-template-rows: auto minmax(0, 1fr); gap: 2px; height: 100dvh; padding: 2px 0 0 }
  .page > header { margin-inline: 8px }
  main { container-type: size; grid-template-columns: auto minmax(0, 1fr); gap: 6px 8px; align-content: start; padding: 2px 8px 6px; overflow-y: auto }
  main:not(.evening) .map { position: sticky; top: 0; grid-row: span 2; width: min(100cqw - min(350px, 50cqw), 150cqh) }
  main.evening .map { width: min(100cqw - min(390px, 64cqw), 150cqh) }
  .stage { display: contents }
  aside { --radio-height: 6rem }
}
