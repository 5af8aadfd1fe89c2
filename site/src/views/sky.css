.frame {
  flex: 1;
  padding: 1rem 1.4rem 1.9rem 2.9rem;
  border-radius: 8px;
  background: linear-gradient(#04061a, #0b1035 60%, #1d1c4d);
}

.sky { position: relative; height: 100%; min-height: 19rem }
.sky > * { position: absolute }
svg { inset: 0; width: 100%; height: 100%; overflow: visible }
svg * { vector-effect: non-scaling-stroke }

.level { inset-inline: 0; border-top: 1px solid rgb(255 255 255 / 0.06) }
.level > span { position: absolute; right: calc(100% + 0.6rem); translate: 0 -50% }
.mark { top: calc(100% + 0.55rem); translate: -50% 0; white-space: nowrap }
.level, .mark { font-size: 0.72rem; color: var(--muted-foreground) }
.nobody { top: 45%; width: 100%; text-align: center; color: var(--muted-foreground) }

.cone { fill: rgb(139 156 255 / 0.07); stroke: rgb(139 156 255 / 0.25) }
.cone.followed { fill: rgb(246 236 201 / 0.09); stroke: rgb(246 236 201 / 0.55) }

.constellation { fill: none; stroke: white; stroke-linecap: round; stroke-linejoin: round }
.constellation polyline { stroke-width: 1; opacity: 0.55 }
.constellation path { stroke-width: 4 }
.loss { translate: -50% -50%; font-size: 1.3rem; line-height: 1; color: var(--bad) }

/* The button is the line between friends, and ::before gives it room to be clicked. */
.party { height: 2px; min-width: 0; min-height: 0; margin-top: -1px; padding: 0; cursor: pointer }
.party, .party:hover { background: color-mix(in srgb, var(--home) 65%, transparent) }
.party::before { content: ""; position: absolute; inset: -9px; border: 1.5px solid transparent; border-radius: 12px }
.party.faded:not(:hover) { opacity: 0.3 }
.party:hover::before { border-color: var(--home) }
/* A lone player would otherwise be hidden under the line between two friends. */
.party:has(.star:only-child) { z-index: 1 }
.party[aria-pressed="true"]::before { inset: -11px; border-color: var(--moonlight) }

.star {
  position: absolute;
  top: 1px;
  width: 8px;
  height: 8px;
  translate: -50% -50%;
  border-radius: 50%;
  background: var(--home);
  box-shadow: 0 0 9px 1px color-mix(in srgb, var(--home) 70%, transparent);
}

/* A round takes half a second at the slowest speed. */
@media (prefers-reduced-motion: no-preference) {
  .gliding .party { transition: top 0.5s linear }
  .gliding :is(.constellation, .loss) { transition: opacity 0.5s linear }
}

.key-friends { width: 1rem; height: 2px; background: var(--muted-foreground) }
.key-match { width: 1rem; border-top: 1px solid white; rotate: -25deg }
.key-loss { color: var(--bad); font-size: 1.1rem; line-height: 0 }
.key-cone { width: 0.9rem; height: 0.7rem; background: rgb(139 156 255 / 0.45); clip-path: polygon(0 0, 100% 0, 65% 100%, 35% 100%) }
