.workbench { display: grid; grid-template-columns: minmax(0, 1fr); gap: 1.5rem; align-items: start }
.batch > button { width: 100% }

@media (min-width: 58rem) {
  .workbench { grid-template-columns: 22rem minmax(0, 1fr) }
  .batch { position: sticky; top: 4.5rem }
}
