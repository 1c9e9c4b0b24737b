section {
  grid-column: 1 / -1;
  display: grid;
  grid-template-columns: repeat(auto-fill, minmax(max(300px, 30%), 1fr));
  gap: 8px 14px;
}

figure { margin: 0 }
figcaption, ol { margin: 0 0 2px; color: var(--muted-foreground); font-size: 0.82rem }
ol { display: flex; flex-wrap: wrap; gap: 0 12px; padding: 0; list-style: none }
li { margin: 0 }
strong { color: var(--pilot); font: 700 1.1rem var(--font-heading) }
line { stroke: var(--pilot); stroke-width: 0.5; stroke-dasharray: 2 2 }
circle { fill: var(--pilot) }
text { fill: white; font-size: 8px; font-weight: 700 }
