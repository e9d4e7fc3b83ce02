.form-dialog { width: min(38rem, 100vw - 1.5rem); max-width: none }
footer { justify-content: end }
.delete { margin-inline-end: auto }
