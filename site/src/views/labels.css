.badge:not(.warning) {
  background: light-dark(oklch(0.92 0.05 var(--hue)), oklch(0.32 0.06 var(--hue)));
  color: light-dark(oklch(0.4 0.11 var(--hue)), oklch(0.87 0.08 var(--hue)));
}

.kind-one_way { --hue: 250 }
.kind-both_ways { --hue: 195 }
.kind-set { --hue: 310 }
.kind-adapted { --hue: 60 }
