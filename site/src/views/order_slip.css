.slip {
  display: grid;
  gap: 0.75rem;
  padding: 1.25rem;
  border: 1px solid var(--border);
  border-top: 5px solid var(--primary);
  border-radius: var(--radius);
  background: var(--card);
  box-shadow: 0 12px 28px -18px #0006;
  overflow-wrap: anywhere;
}

h2, p, ul { margin: 0; padding: 0 }

li {
  display: grid;
  grid-template-columns: minmax(6rem, 1fr) auto;
  column-gap: 1rem;
  margin: 0;
  padding: 0.55rem 0;
  border-top: 1px dashed var(--input);
}

li .part-number { white-space: normal }
li .badge { grid-column: 1 / -1; justify-self: start; height: auto; margin-top: 0.2rem; white-space: normal }
small { color: var(--muted-foreground) }
.cost, .each { text-align: end; font-variant-numeric: tabular-nums }

.total {
  display: flex;
  justify-content: space-between;
  gap: 1rem;
  padding-top: 0.75rem;
  border-top: 2px solid var(--foreground);
  font-size: 1.2rem;
}

.notes { display: grid; gap: 0.4rem; padding-inline-start: 0.75rem; border-inline-start: 3px solid var(--warning); font-size: 0.9rem }
.notes h3 { margin: 0; font-size: 1rem }
