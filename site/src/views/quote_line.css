.line {
  display: grid;
  grid-template-columns: minmax(0, 1fr);
  gap: 0.5rem;
  margin: 0;
  padding: 0.8rem 0;
  border-top: 1px solid var(--border);
  overflow-wrap: anywhere;
}

p { margin: 0 }
.top { display: flex; align-items: center; gap: 0.5rem }
.top p { display: flex; flex: 1; flex-wrap: wrap; align-items: baseline; column-gap: 0.6rem; min-width: 0 }
.top input { width: 5.5rem }
.quoted { white-space: normal }
.quoted :global(a) { display: inline-block; white-space: normal }
.versus { display: grid; grid-template-columns: repeat(2, minmax(0, 1fr)); align-items: start; gap: 0.3rem 1.5rem }
.versus > .badge { grid-column: 1 / -1; justify-self: start }
.versus p { display: grid }
.line > .link { justify-self: start; font-size: 0.9rem }

@media print {
  .line:not(:has(:global(.chain))) { break-inside: avoid }
}
