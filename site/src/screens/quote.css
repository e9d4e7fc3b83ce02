.details, .sheet { display: grid; grid-template-columns: minmax(0, 1fr); gap: 1rem 2.5rem; align-items: start }
.pair { display: grid; grid-template-columns: repeat(2, minmax(0, 1fr)); gap: 0.75rem }
.rows { display: grid; grid-template-columns: minmax(0, 1fr) auto; gap: 0.75rem; align-items: end; max-width: none }
.rows button { align-self: end }
.rows textarea { min-height: 0; max-height: 14rem; font-family: var(--font-number) }
.lines { margin: 0; padding: 0; list-style: none }
section:focus { outline: 0 }

@media screen and (min-width: 58rem) {
  .details, .sheet { grid-template-columns: 26rem minmax(0, 1fr) }
}
