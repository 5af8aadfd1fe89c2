p, ol { margin: 0; font-size: 0.84rem }
p, small { color: var(--muted-foreground) }

/* The list scrolls in whatever room the column has left. */
ol { flex: 1 1 5rem; min-height: 0; padding: 0; overflow: auto; list-style: none; contain: size }
li { display: grid; grid-template-columns: 5.6rem 1fr; align-items: baseline; margin: 0 0 0.2rem }
