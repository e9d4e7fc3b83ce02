.family { margin-top: 2.5rem }
header { margin: 0 }
h2 { flex: 1 1 20rem }
.family :global(.zoomable-frame) { border: 1px solid var(--border); border-radius: var(--radius); background: var(--card) }
.map { display: block; width: 100%; min-height: 9rem; padding-block: 2.5rem }

.chosen { --stroke: var(--success-mark); --weight: 2.5px }
.open, .barred { --stroke: var(--input); --weight: 1.25px }
.ruled_out { --stroke: var(--destructive); --weight: 1.5px }

.key { color: var(--muted-foreground); font-size: 0.85rem }
.key::before { content: ""; display: inline-block; width: 1.5rem; margin: 0 0.4rem 0.25em; border-top: var(--weight) solid var(--stroke) }
.key.barred::before { border-top-style: dashed }
.key.ruled_out::before { border-top-style: dotted }

path, rect { stroke: var(--stroke); stroke-width: var(--weight) }
path { fill: none }
rect { fill: var(--card) }
text { fill: var(--foreground); font-size: 11px }
text.part-number { font-size: 13px }

.joint text { font-size: 10px; text-anchor: middle }
.joint.chosen rect { fill: var(--success-soft); stroke-width: 1.25px }
.node { text-decoration: none }
.node:not(.on-sale) rect { fill: var(--old-paper) }
.node:hover rect { stroke: var(--foreground) }
.barred :is(path, rect) { stroke-dasharray: 4 3 }
.ruled_out :is(path, rect) { stroke-dasharray: 1.5 3 }
:is(.barred, .ruled_out) text { fill: var(--muted-foreground) }
