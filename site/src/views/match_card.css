.match { display: grid; grid-template-columns: repeat(auto-fit, minmax(min(21rem, 100%), 1fr)); gap: 0.7rem 2rem }
.team { display: grid; align-content: start; gap: 0.25rem; font-size: 0.82rem; font-variant-numeric: tabular-nums }
.team-gold strong { color: #ffd479 }
.team-teal strong { color: #5fe0d6 }

.heading, li { display: grid; grid-template-columns: minmax(0, 1fr) 2.6rem 5rem 5rem; margin: 0 }
.heading { color: var(--muted-foreground) }
:is(.heading, li) > :not(:first-child) { text-align: end }

/* One bar runs down the side of friends who came together. */
.members { margin: 0; padding: 0 0 0 0.5rem; border-inline-start: 3px solid var(--home); list-style: none }
