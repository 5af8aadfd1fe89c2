.clock { display: flex; align-items: baseline; margin: 0; font-variant-numeric: tabular-nums; white-space: nowrap }
.day { margin-inline-end: 0.6rem; color: var(--muted-foreground) }
.time { font-size: 1.9rem; font-weight: 650; line-height: 1; color: var(--moonlight) }
.seconds { color: var(--muted-foreground) }

.transport { display: flex; flex-wrap: wrap; align-items: center; gap: 0.35rem }
.play { min-width: 6rem }

.run-up { max-width: min(30rem, 100% - 1rem); margin: 20dvh auto 0 }
.run-up progress { width: 100% }
.run-up p { margin: 0 }

@media (max-width: 860px) {
  .transport { order: 1 }
  .transport .ghost { padding-inline: 0.6rem }
}
