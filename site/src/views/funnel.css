h3, p { margin: 0 }
h3 { font-size: 0.88rem }

.funnel { display: grid; gap: 0.3rem; font-size: 0.86rem }
.seats { --tone: var(--good); display: grid; grid-template-columns: minmax(0, 10.2rem) 1fr auto; column-gap: 0.3rem; align-items: center }
.seats.lacking { --tone: var(--bad) }
.count { color: var(--tone); font-variant-numeric: tabular-nums }
.pips { display: flex; gap: 3px }
.pips i { width: 9px; height: 9px; border: 1px solid var(--tone); border-radius: 50% }
.pips .taken { background: var(--tone) }
