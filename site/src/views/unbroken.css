/* Unlike nowrap, this still lets a word break if it's too long for a whole line. */
.word { display: inline-block; max-width: 100% }
