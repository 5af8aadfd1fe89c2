/* What's wrong goes under its whole line, where it has room. */
.problem { grid-column: 1 / -1; order: 1 }
