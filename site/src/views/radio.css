div {
  flex: 1 0 44px;
  overflow: hidden;
  padding: 0 4px;
  font-size: 0.78rem;
  mask: linear-gradient(to top, transparent, black 20px);
}

p { margin: 0 0 3px }
time { color: var(--muted-foreground); font-variant-numeric: tabular-nums }
