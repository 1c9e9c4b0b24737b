section {
  display: flex;
  flex-direction: column;
  gap: 12px;
  align-self: stretch;
  padding: 16px 20px;
  border: 1px solid var(--rule);
  border-radius: 10px;
  background: var(--paper);
}

header { display: flex; flex-wrap: wrap; align-items: baseline; justify-content: space-between; gap: 0 16px }
h2 { margin: 0; font-size: 1.9rem; outline: none }
h3 { margin: 0 0 2px; font-size: 1.15rem }
p, ul { margin: 0; padding: 0; list-style: none }
footer { margin-top: auto }
section :global(tr), section :global(td), section :global(th) { background: var(--paper) }

#score strong { font: 700 1.9rem var(--font-heading) }

@media (max-width: 900px) {
  section { padding: 12px 8px }
}
