@import "stet/look";

@palette { color: #1f6b4a; gray: warm }

:root {
  --radius: 6px;
  --font-size: 15px;
  --font-sans: Inter, "Helvetica Neue", Arial, sans-serif;
  --font-heading: Charter, "Bitstream Charter", Georgia, "DejaVu Serif", serif;
  --font-number: ui-monospace, "SF Mono", Menlo, Consolas, "Liberation Mono", monospace;
  --old-paper: light-dark(#f3e8cb, #2e2a1f);
  --old-ink: light-dark(#3d3220, #e8dcbb);
}

main.flow { max-width: 76rem }
main.flow section { border-top: 0; padding-top: 0 }
h1 { font-size: clamp(1.45rem, 4vw, 1.9rem); overflow-wrap: anywhere }
.brand { font-family: var(--font-heading); font-size: 1.15rem }

/* Between a phone and a desk, the bar has no room for both icons and words. */
@media (min-width: 48rem) and (max-width: 64rem) {
  .shell > header :is(nav svg, .wide-only) { display: none }
}

.part-number { font-family: var(--font-number); font-weight: 600; white-space: nowrap }
a.part-number { color: inherit; text-decoration-color: var(--input) }

.eyebrow {
  color: var(--muted-foreground);
  font: 600 0.75rem var(--font-sans);
  letter-spacing: 0.08em;
  text-transform: uppercase;
}

@media print {
  .screen-only { display: none !important }
}

.field-top { display: flex; align-items: baseline; gap: 0.6rem; white-space: nowrap; contain: inline-size }
.field-top small { overflow: hidden; text-overflow: ellipsis }
.field-top label { flex: none }
.field label { margin-bottom: 0.4rem }
.field > input[role="combobox"] { width: 100% }
.field .multi-select { max-height: 16rem; overflow-y: auto }
.field .multi-select input { min-width: 9rem }
.floating-panel:has(.part-name) { min-width: min(27rem, 92vw) }
[role="option"]:has(.part-name) { display: flex; align-items: center; gap: 0.75rem }
.part-name { flex: 1 }
