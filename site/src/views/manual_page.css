.manual {
  --drawing-size: 4rem;
  margin: 0;
  padding: 1.5rem 1.5rem 1.5rem 2.75rem;
  background:
    radial-gradient(circle at 1.3rem 22%, var(--background) 0.4rem, transparent 0.45rem),
    radial-gradient(circle at 1.3rem 78%, var(--background) 0.4rem, transparent 0.45rem),
    radial-gradient(circle at 90% 92%, transparent 3rem, #8a5a2020 3.15rem, transparent 3.5rem),
    var(--old-paper);
  box-shadow: inset 0 0 3rem #8a5a2024, 0 16px 30px -18px #0008;
  color: var(--old-ink);
  font-family: var(--font-heading);
}

figcaption {
  display: grid;
  padding-bottom: 0.6rem;
  border-bottom: 4px double;
  color: inherit;
  font-size: 0.75rem;
  letter-spacing: 0.14em;
  text-align: center;
  text-transform: uppercase;
}

figcaption strong { font-size: 1.25rem; letter-spacing: 0.04em }

ol {
  display: grid;
  grid-template-columns: repeat(auto-fill, minmax(6.75rem, 1fr));
  max-height: 26rem;
  margin: 0.75rem 0 0;
  padding: 0.2rem;
  overflow-y: auto;
  list-style: none;
}

li { position: relative; margin: 0 }
li::before { content: counter(list-item) "."; position: absolute; top: 0.4rem; left: 0.4rem; font-size: 0.75rem; font-style: italic }

a {
  display: grid;
  align-content: start;
  justify-items: center;
  height: 100%;
  padding: 0.75rem 0.25rem;
  border-radius: var(--radius);
  color: inherit;
  font-size: 0.8rem;
  line-height: 1.3;
  text-align: center;
  text-decoration: none;
}

a:hover { background: #8a5a2022 }
.part-number { margin: 0.3rem 0 0.1rem; font-size: 0.95rem; text-decoration: underline }
.manual :global(.drawing) { stroke-width: 1.1 }

@media (min-width: 58rem) {
  .manual { rotate: 1deg }
}
