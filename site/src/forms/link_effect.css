.link-effect, .account { display: grid; gap: 0.4rem; overflow-wrap: anywhere }
.link-effect:empty { display: none }
.account { padding-inline-start: 0.75rem; border-inline-start: 3px solid var(--warning); font-size: 0.9rem }
.effect, h3, ul, li { margin: 0; padding: 0 }
h3 { font-size: 1rem }
ul { list-style: none }
li + li { margin-top: 0.4rem }

/* A box of its own keeps the buttons near, and isn't laid out again for each key of the note. */
@media screen {
  .long { height: 22rem; overflow-y: auto; contain: strict }
}
