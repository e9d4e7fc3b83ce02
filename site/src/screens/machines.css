.fleet { display: grid; grid-template-columns: repeat(auto-fit, minmax(9.5rem, 1fr)); gap: 0.75rem; padding-bottom: 1rem }

.fleet button {
  display: grid;
  grid-template-columns: minmax(0, 1fr);
  gap: 0;
  padding: 0.9rem 1rem;
  border: 1px solid var(--input);
  border-radius: var(--radius);
  background: var(--card);
  text-align: start;
  overflow-wrap: anywhere;
}

.fleet button[aria-pressed="true"] { border-color: var(--ring); background: var(--selected); box-shadow: 0 0 0 2px var(--ring) }
b { font: 700 1.4rem var(--font-heading) }

.bar { display: flex; height: 0.5rem; margin: 0.75rem 0 0.3rem; border-radius: 1rem; background: var(--accent); overflow: hidden }
.answered { background: var(--success-mark) }
.unanswered { background: var(--destructive-fill) }
