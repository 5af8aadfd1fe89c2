.figures { display: grid; grid-template-columns: repeat(6, 1fr); gap: 0.75rem 1rem; margin: 0 }
.figures > div { display: block; min-width: 0 }
.caption { margin: -0.4rem 0 0; text-align: end }
dt, .note, .caption, .versus { font-size: 0.78rem; color: var(--muted-foreground) }
dd { margin: 0 }
.value { font-size: 1.5rem; font-weight: 620; line-height: 1.25; font-variant-numeric: tabular-nums }
.better { color: var(--good) }
.worse { color: var(--bad) }

@media (max-width: 50rem) {
  .figures { grid-template-columns: repeat(3, 1fr) }
}
