.why { outline: none; scroll-margin-top: 5rem }
h3, p, dl, dd { margin: 0 }
h3 { font-size: 0.88rem }

.longest { display: grid; min-height: 24rem; align-content: start; margin: 0 -0.5rem; padding: 0; list-style: none }
.longest li { margin: 0 }
.longest button {
  display: grid;
  grid-template-columns: auto 1fr auto;
  align-items: center;
  gap: 0 0.55rem;
  width: 100%;
  padding: 0.3rem 0.5rem;
  border-radius: 8px;
  text-align: start;
}
.longest button:hover { background: var(--hairline) }
.longest small { grid-column: 2 / 4; color: var(--muted-foreground) }
.waited { font-variant-numeric: tabular-nums; color: var(--moonlight) }

.why > .who { align-items: center; justify-content: space-between }
.who h2 { display: flex; align-items: center; gap: 0.5rem }

.facts { display: grid; grid-template-columns: auto 1fr; gap: 0.1rem 0.9rem; font-size: 0.86rem }
.facts dt { color: var(--muted-foreground); font-size: inherit }

.verdict {
  --tone: var(--moonlight);
  padding: 0.6rem 0.75rem;
  border-radius: 8px;
  background: color-mix(in srgb, var(--tone) 10%, transparent);
  font-size: 0.88rem;
}
.verdict h3 { margin-bottom: 0.15rem; font-size: 1.05rem; color: var(--tone) }
.verdict.good { --tone: var(--good) }
.verdict.bad { --tone: var(--bad) }

.funnel { display: grid; gap: 0.3rem; font-size: 0.86rem }
.seats { --tone: var(--good); display: grid; grid-template-columns: minmax(0, 10.2rem) 1fr auto; column-gap: 0.3rem; align-items: center }
.seats.lacking { --tone: var(--bad) }
.count { color: var(--tone); font-variant-numeric: tabular-nums }
.pips { display: flex; gap: 3px }
.pips i { width: 9px; height: 9px; border: 1px solid var(--tone); border-radius: 50% }
.pips .taken { background: var(--tone) }
