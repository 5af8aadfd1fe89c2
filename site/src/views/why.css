.why { outline: none; scroll-margin-top: 5rem }

.longest { display: grid; min-height: 24rem; align-content: start; margin: 0 -0.5rem; padding: 0; list-style: none }
.longest li { margin: 0 }
.longest button {
  display: grid;
  grid-template-columns: auto 1fr auto;
  align-items: center;
  gap: 0 0.55rem;
  width: 100%;
  padding: 0.3rem 0.5rem;
  border-radius: 8px;
  text-align: start;
}
.longest button:hover { background: var(--hairline) }
.longest small { grid-column: 2 / 4; color: var(--muted-foreground) }
.waited { font-variant-numeric: tabular-nums; color: var(--moonlight) }
