.workbench { display: grid; grid-template-columns: minmax(0, 1fr); gap: 1.5rem; align-items: start }
.list-entry > button { width: 100% }
textarea { min-height: 9rem; max-height: 14rem; font-family: var(--font-number) }

@media (min-width: 58rem) {
  .workbench { grid-template-columns: 22rem minmax(0, 1fr) }
}

/* In a low window, sticking would keep the button out of reach. */
@media (min-width: 58rem) and (min-height: 48rem) {
  .list-entry { position: sticky; top: 4.5rem }
}
