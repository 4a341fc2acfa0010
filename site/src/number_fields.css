.number-box { min-width: 0 }
.number-box input { width: 100% }

/* In a row of fields, it goes on a line of its own below them. */
.advice { grid-column: 1 / -1; order: 1 }
