.ways { display: flex; flex-wrap: wrap; align-items: center; gap: 0.5rem }
.ways button { height: auto; border: 1px solid var(--input); background: var(--card); white-space: normal }
.ways button[aria-pressed="true"] { border-color: var(--ring); background: var(--selected); box-shadow: 0 0 0 1px var(--ring) }

.answer { display: grid; grid-template-columns: minmax(0, 1fr); gap: 2.5rem; align-items: start; padding-top: 1rem }

@media screen and (min-width: 58rem) {
  .answer { grid-template-columns: 22rem minmax(0, 1fr) }
  .answer > :global(.slip) { position: sticky; top: 4.5rem }
}
