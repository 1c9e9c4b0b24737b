/* The bar closes up as the window gets smaller, mostly by setting these sizes. */
header {
  --row-gap: 6px;
  --column-gap: 20px;
  --weather-gap: 20px;
  --title-size: 1.45rem;
  --weather-size: 0.85rem;
}

header { display: flex; flex-wrap: wrap; align-items: center; gap: var(--row-gap) var(--column-gap); min-height: 48px }
hgroup { margin-inline-end: auto }
h1 { margin: 0; font-size: var(--title-size); font-style: italic; line-height: 1.1 }
hgroup p { margin: 0; font-size: 0.8rem }

dl { display: flex; gap: var(--weather-gap); margin: 0; line-height: 1.25 }
dl div { display: block }
dt { color: var(--muted-foreground); font-size: 0.7rem }
dd { margin: 0; font-size: var(--weather-size); font-weight: 600 }

.clock { display: flex; align-items: center; gap: 8px }
.clock span { font: 600 1.6rem var(--font-heading); font-variant-numeric: lining-nums tabular-nums }

/* Snug: the same row, with less space in it. */
@media (width <= 1150px) {
  header { --column-gap: 10px; --weather-gap: 10px; --title-size: 1.2rem }
  .menu button { padding-inline: 7px }
}

/* Narrow or low: the weather fits on one line, and the clock shrinks. */
@media (width <= 600px), (orientation: landscape) and (height <= 500px) {
  header { --column-gap: 8px }
  dl div { display: flex; align-items: baseline; gap: 4px }
  .clock svg { width: 30px }
  .clock span { font-size: 1.3rem }
}

/* Narrow, but not low: the bar wraps, with the weather last. */
@media (width <= 600px) and ((orientation: portrait) or (height > 500px)) {
  header { --row-gap: 2px; --weather-gap: 12px; --title-size: 1.1rem; --weather-size: 0.75rem }
  header { justify-content: space-between }
  dl { order: 1; flex-basis: 100% }
}

/* Low: it's always two lines, and the title is left to screen readers. */
@media (orientation: landscape) and (height <= 500px) {
  header { --row-gap: 0; --weather-gap: 10px; --weather-size: 0.7rem }
  header { display: grid; grid-template-columns: minmax(0, 1fr) auto auto auto; min-height: 0 }
  h1 { position: absolute; clip-path: inset(50%); pointer-events: none }
  hgroup p, dt, dd { line-height: 1.25 }
  hgroup p { font-size: 0.7rem }
  dl { grid-row: 2; grid-column: 1 / -1 }
  .menu button { font-size: 0.85rem }

  /* Here the weather fits under the day's name, so the controls can have both lines. */
  @media (width >= 780px) {
    header > div { grid-row: span 2 }
    dl { grid-column-end: 2 }
  }
}
