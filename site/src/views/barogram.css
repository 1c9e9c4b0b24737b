svg { display: block; width: 100% }
text { fill: var(--muted-foreground); font-size: 9px }
polyline { fill: none; stroke: var(--pilot); stroke-width: 1.5; stroke-linejoin: round }

.sky { fill: #e0edf0 }
.cloudbase { stroke: white; stroke-width: 3 }
.ground { fill: #b0b884 }
.ahead { stroke-width: 2.2; stroke-dasharray: 0.1 4.5; stroke-linecap: round }
