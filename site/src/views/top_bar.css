header { display: flex; flex-wrap: wrap; align-items: center; gap: 6px 20px; min-height: 48px }
hgroup { margin-inline-end: auto }
h1 { margin: 0; font-size: 1.45rem; font-style: italic; line-height: 1.1 }
hgroup p { margin: 0; font-size: 0.8rem }

dl { display: flex; gap: 20px; margin: 0; line-height: 1.25 }
dl div { display: block }
dt { color: var(--muted-foreground); font-size: 0.7rem }
dd { margin: 0; font-size: 0.85rem; font-weight: 600 }

.clock { display: flex; align-items: center; gap: 8px }
.clock span { font: 600 1.6rem var(--font-heading); font-variant-numeric: lining-nums tabular-nums }
