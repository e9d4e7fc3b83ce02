.answer { display: grid; grid-template-columns: minmax(0, 1fr); gap: 2.5rem; align-items: start; padding-top: 1rem }

@media screen and (min-width: 58rem) {
  .answer { grid-template-columns: 22rem minmax(0, 1fr) }
  .answer > :global(.slip) { position: sticky; top: 4.5rem }
}
