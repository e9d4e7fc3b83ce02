.quote-losses { display: grid; gap: 0.6rem; padding: 0.8rem 1rem; border-color: var(--warning); overflow-wrap: anywhere }
.quote-losses > *, p, ul { margin-block: 0 }
