.tug { display: flex; align-items: center; gap: 6px; margin: 0 2px; font-size: 0.85rem }
.tug span { margin-inline-start: auto; color: var(--muted-foreground) }

ul { display: grid; gap: 3px; margin: 0; padding: 1px; list-style: none; overflow-y: auto }

li {
  position: relative;
  display: grid;
  min-width: 0;
  padding: 1px 6px 2px 10px;
  border: 1px solid var(--rule);
  border-radius: 8px;
  background: var(--paper);
  font-size: 0.82rem;
}

li.selected { border-color: var(--pilot); box-shadow: 0 0 0 1px var(--pilot) }

.line { display: flex; align-items: center; gap: 8px; min-width: 0; height: 18px }
.line:first-child { height: 26px; gap: 4px }

/* The name's button covers the whole card, under the command's. */
.name { position: static; color: var(--pilot); font: 700 1.1rem var(--font-heading) }
.name::after { content: ""; position: absolute; inset: 0 }
.command, .undo, .hurry { position: relative; flex: none; min-height: 24px; height: 24px; padding-inline: 6px }
.command.primary { padding-inline: 10px }
.hurry[aria-pressed="true"] { border-color: var(--pilot); background: var(--pilot); color: var(--paper) }

.doing { flex: 1; margin-inline-start: 4px; overflow: hidden; text-overflow: ellipsis; white-space: nowrap }
.height { width: 4.2em; line-height: 18px; font-variant-numeric: tabular-nums }
.margin { width: 8.4em; text-align: end; font-variant-numeric: tabular-nums }
small { color: var(--muted-foreground); font-size: 0.75rem }
.stops { flex: none; width: 5.4em; margin-inline-start: auto; border-radius: 9px; background: #efead6; font-size: 0.72rem; text-align: center; white-space: nowrap }
.stops.idle { background: #ffd54a; font-weight: 700 }
.urgent { color: #b93400; font-weight: 700 }

.gauge { flex: 1; height: 6px; overflow: hidden; border-radius: 3px; background: #e9e3cc }
.gauge span { display: block; height: 100%; background: #55934f }
.gauge.low span { background: #d9541e }

/* Where there's no room, the other turning points are cut short before the next one or the field. */
.task { display: flex; gap: 4px; min-width: 0; margin: 0; color: var(--muted-foreground); font-size: 0.75rem; white-space: nowrap }
.task span { overflow: hidden; text-overflow: ellipsis }
.task span + span::before { content: "› "; font-weight: 400 }
.task .done { color: #2f7034 }
.task .next { flex: none; color: var(--foreground); font-weight: 700 }
.task small, .bound-for { margin-inline-start: auto }
.bound-for { color: var(--pilot) }
