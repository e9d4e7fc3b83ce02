.ways { display: flex; flex-wrap: wrap; align-items: center; gap: 0.5rem }
.ways button { flex-wrap: wrap; max-width: 100%; height: auto; border: 1px solid var(--input); background: var(--card); white-space: normal }
.ways button[aria-pressed="true"] { border-color: var(--ring); background: var(--selected); box-shadow: 0 0 0 1px var(--ring) }
