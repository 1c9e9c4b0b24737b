header { display: flex; flex-wrap: wrap; align-items: center; gap: 6px 20px; min-height: 48px }
hgroup { margin-inline-end: auto }
h1 { margin: 0; font-size: 1.45rem; font-style: italic; line-height: 1.1 }
hgroup p { margin: 0; font-size: 0.8rem }

dl { display: flex; gap: 20px; margin: 0; line-height: 1.25 }
dl div { display: block }
dt { color: var(--muted-foreground); font-size: 0.7rem }
dd { margin: 0; font-size: 0.85rem; font-weight: 600 }

.clock { display: flex; align-items: center; gap: 8px }
.clock span { font: 600 1.6rem var(--font-heading); font-variant-numeric: lining-nums tabular-nums }

@media (max-width: 1150px) {
  header, dl { column-gap: 10px }
  h1 { font-size: 1.2rem }
  .menu button { padding-inline: 7px }
}

@media (max-width: 600px) {
  header { justify-content: space-between; gap: 2px 8px }
  h1 { font-size: 1.1rem }
  dl { order: 1; flex-basis: 100%; gap: 12px }
  dl div { display: flex; align-items: baseline; gap: 4px }
  dd { font-size: 0.75rem }
  .clock svg { width: 30px }
  .clock span { font-size: 1.3rem }
}

/* A low screen has no room for the title, so the weather takes its place. */
@media (orientation: landscape) and (max-height: 500px) {
  header { display: grid; grid-template-columns: minmax(0, 1fr) auto auto auto; gap: 0 8px; min-height: 0 }
  h1 { position: absolute; clip-path: inset(50%); pointer-events: none }
  hgroup p, dt, dd { font-size: 0.7rem; line-height: 1.25 }
  dl { grid-row: 2; grid-column: 1 / -1; gap: 10px }
  dl div { display: flex; align-items: baseline; gap: 4px }
  .clock svg { width: 30px }
  .clock span { font-size: 1.3rem }
  .menu button { font-size: 0.85rem }
}

@media (orientation: landscape) and (max-height: 500px) and (min-width: 780px) {
  header > div { grid-row: span 2 }
  dl { grid-column: 1 }
}
