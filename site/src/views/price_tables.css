section :global(td.pasted) { overflow-wrap: anywhere; white-space: normal }
