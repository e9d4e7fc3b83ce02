.review { display: grid; gap: 0.6rem; padding: 0.8rem 1rem }
.review > * { margin-block: 0 }
.review.stranded { border-color: var(--destructive) }
.top { display: flex; flex-wrap: wrap; align-items: center; gap: 0.5rem }
h3 { margin: 0 }
h3 span { font-weight: 400 }

.tiles { --drawing-size: 1.4rem; display: flex; flex-wrap: wrap; gap: 3px }
.tile { display: flex; padding: 3px; border-radius: 4px }
.tile :global(.drawing) { stroke-width: 2.2 }
.tile.kept { background: var(--success-soft); color: var(--success) }
.tile.rerouted { background: #f2b84b; color: #3d2a00 }
.tile.lost { background: var(--destructive-fill); color: var(--destructive-foreground) }
.tile.unanswered { background: var(--secondary); color: var(--input) }

.difference {
  display: grid;
  grid-template-columns: repeat(auto-fit, minmax(11rem, 1fr));
  gap: 0.4rem 1rem;
  padding-top: 0.6rem;
  border-top: 1px solid var(--border);
}

.difference > div { display: grid; align-content: start; justify-items: start }
.before, .after { font-size: 0.9rem }
.lost .after { color: var(--destructive); font-weight: 600 }
