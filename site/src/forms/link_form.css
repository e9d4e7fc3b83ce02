.kinds { display: grid; grid-template-columns: repeat(auto-fit, minmax(14rem, 1fr)); gap: 0.5rem }
.kinds label { margin: 0; padding: 0.5rem 0.6rem; border: 1px solid var(--border); border-radius: var(--radius) }
.kinds label:has(:checked) { border-color: var(--ring); box-shadow: 0 0 0 1px var(--ring) }
.kinds small { display: block; font-size: 0.8rem }

.item { display: flex; align-items: end; gap: 0.5rem }
.item > :global(.field) { flex: 1; min-width: 0 }
.item > label { width: 5.5rem }
.row { --gap: 1rem }
