/* It takes a whole row of the grid that it's in. */
.caution { grid-column: 1 / -1; display: flex; align-items: center; gap: 0.35rem; font-size: 0.86rem; color: #ffc861 }
