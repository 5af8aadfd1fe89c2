.panel > header { align-items: center; justify-content: space-between }
.segmented { display: flex; flex-wrap: wrap; max-width: 100%; height: auto }

@media (max-width: 30rem) {
  .segmented button { padding-inline: 0.3rem; font-size: 0.78rem }
}

.plot { position: relative; height: 8.5rem; margin: 0.5rem 0.5rem 1.1rem 2.9rem }
.plot > * { position: absolute }
svg { inset: 0; width: 100%; height: 100%; overflow: visible; pointer-events: none }
path { fill: none; stroke-linecap: round; stroke-linejoin: round; vector-effect: non-scaling-stroke }
.real { stroke: var(--moonlight); stroke-width: 2.2 }
.launch { stroke: var(--bad); stroke-width: 1.5; stroke-dasharray: 3 4 }

.level { inset-inline: 0; border-top: 1px solid rgb(255 255 255 / 0.07) }
.level > span { position: absolute; right: calc(100% + 0.5rem); translate: 0 -50% }
.night { inset-block: 0; background: #060920 }
.night > span { position: absolute; top: calc(100% + 0.2rem); translate: -50% 0 }
.level, .night { font-size: 0.72rem; color: var(--muted-foreground); white-space: nowrap }

.hour { inset-block: 0; display: flex; align-items: end; justify-content: center }
.hour:hover { background: rgb(255 255 255 / 0.08) }
.hour > span { width: 78%; border-radius: 2px 2px 0 0 }
.hour > span, .key-joined { background: rgb(139 156 255 / 0.27) }

.hint { inset: 30% 5% auto 42%; margin: 0; text-align: center; font-size: 0.84rem; color: var(--muted-foreground) }
.now { inset-block: 0; border-left: 1px solid var(--muted-foreground); pointer-events: none }
.decision { top: -0.45rem; translate: -50% 0 }
.decision, .key-decision { width: 0.7rem; height: 0.7rem; background: var(--good); clip-path: polygon(0 0, 100% 0, 50% 100%) }

.key-real { width: 1rem; border-top: 2px solid var(--moonlight) }
.key-launch { width: 1rem; border-top: 2px dashed var(--bad) }
.key-joined { width: 0.5rem; height: 0.8rem }
