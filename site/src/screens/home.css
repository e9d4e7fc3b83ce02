.hero { display: grid; grid-template-columns: minmax(0, 1fr); gap: 2rem 4rem; padding-bottom: 1.5rem }
h1 { font-size: clamp(1.7rem, 3.4vw, 2.5rem); line-height: 1.15 }
form { margin-top: 0.5rem }
select, .quote button, .quote :global(input) { height: 2.9rem; font-size: 1.05rem }
.quote { display: grid; grid-template-columns: minmax(0, 1fr) auto; align-items: end; gap: 0.5rem }

.examples { display: grid; grid-template-columns: repeat(auto-fill, minmax(14rem, 1fr)); gap: 1rem }
.card { display: grid; align-content: start; justify-items: start; gap: 0.4rem; color: inherit; text-decoration: none }
.card:hover { border-color: var(--ring) }

@media (min-width: 58rem) {
  .hero { grid-template-columns: minmax(0, 1fr) minmax(0, 1.1fr); align-items: center; padding-block: 2.5rem }
}
