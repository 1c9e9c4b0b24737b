ol { display: grid; gap: 6px; padding: 0; list-style: none }

.day {
  display: grid;
  grid-template-columns: 1fr auto;
  align-items: baseline;
  width: 100%;
  padding: 8px 12px;
  border: 1px solid var(--rule);
  border-radius: 8px;
  text-align: start;
  white-space: normal;
}

.day:hover { background: var(--background) }
strong { font: 700 1.15rem var(--font-heading) }
.day span { grid-column: 1 / -1; color: var(--muted-foreground) }
