.chain { --line: 2px solid var(--input); --rail: 1.9rem; --arm: 1.25rem; overflow-x: auto }

.stop {
  display: flex;
  align-items: center;
  gap: 0.75rem;
  padding: 0.45rem 0.9rem 0.45rem 0.7rem;
  border: 1px solid color-mix(in srgb, var(--old-ink) 18%, transparent);
  border-radius: var(--radius);
  background: var(--old-paper);
  color: var(--old-ink);
  break-inside: avoid;
}

.stop.ordered {
  border-color: var(--success-mark);
  background: var(--card);
  color: var(--foreground);
}

.what { display: grid; flex: 1; line-height: 1.35 }
.what > span { display: flex; flex-wrap: wrap; align-items: center; gap: 0 0.5rem }
.count { display: grid; min-width: 3.5rem; text-align: end; font-family: var(--font-number) }
.count b { font-size: 1.1rem }
.count small { white-space: nowrap }

.hop {
  display: flex;
  flex-wrap: wrap;
  align-items: center;
  gap: 0.2rem 0.5rem;
  margin: 0 0 0 var(--rail);
  padding: 0.65rem 0 0.65rem var(--arm);
  border-left: var(--line);
  font-size: 0.875rem;
}

.hop i { color: var(--muted-foreground) }

.fork { margin: 0 0 0 var(--rail); padding: 0; list-style: none }
.fork > li { position: relative; margin: 0; padding: 0 0 0.5rem var(--arm); border-left: var(--line) }
.fork > li:last-child { padding-bottom: 0; border-color: transparent }

.fork > li::before {
  content: "";
  position: absolute;
  top: 0;
  left: -2px;
  width: calc(var(--arm) + 2px);
  height: 1.8rem;
  border-bottom: var(--line);
  border-left: var(--line);
  border-bottom-left-radius: 0.6rem;
}

@media (max-width: 40rem) {
  .chain { --rail: 0.5rem; --arm: 0.6rem; --drawing-size: 1.75rem }
  .stop { gap: 0.5rem; padding-inline: 0.5rem }
  .stop :global(.status) { display: none }
}

/* Paper can't be scrolled, so each set is indented less. */
@media print {
  .chain { --rail: 0.4rem; --arm: 0.5rem }
}
