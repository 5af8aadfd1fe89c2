svg { width: 100%; max-width: 36rem; margin-inline: auto; overflow: visible }
path { fill: none; stroke-linecap: round }
.land { stroke: #b9c6ff; stroke-width: 0.68 }
.flow-line { stroke: var(--home); opacity: 0.85 }

.server circle { fill: var(--home); stroke: var(--panel); stroke-width: 0.4 }
.server.closed circle { fill: var(--panel); stroke: var(--home); stroke-dasharray: 0.6 0.5 }
.server text { fill: white; stroke: var(--panel); stroke-width: 0.9; paint-order: stroke; font-size: 2.9px; font-weight: 600; text-anchor: middle }
