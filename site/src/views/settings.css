.settings { gap: 0.9rem }
.restore { margin-inline-start: auto; font-size: 0.8rem }

fieldset { display: grid; gap: 0.35rem; min-width: 0; margin: 0; padding: 0; border: 0 }
legend { margin-bottom: 0.35rem; padding: 0; font-size: 0.88rem; font-weight: 600 }
legend .muted { font-weight: 400 }

label { display: grid; align-items: center; gap: 0.5rem; font-size: 0.88rem; font-weight: 400 }
label > * { grid-area: auto; order: 0 }
.is-off > span { opacity: 0.55 }

.slider { grid-template-columns: 5.4rem 1fr 2.2rem }
.slider input { width: 100%; min-width: 0; height: 1.5rem; min-height: 0 }
.amount { text-align: end; font-variant-numeric: tabular-nums; color: var(--moonlight) }

.mode { grid-template-columns: 5.4rem 1fr; overflow-wrap: anywhere }
.mode select { width: 100%; min-width: 0; min-height: 2rem; padding-block: 0; font-size: 0.85rem }

.server { grid-template-columns: auto 1fr auto auto }
.server small { font-variant-numeric: tabular-nums }
.server.is-off .name { text-decoration: line-through }

/* Here the settings are under the pictures, and have the page's whole width. */
@media (max-width: 1240px) {
  .settings { display: grid; grid-template-columns: repeat(auto-fit, minmax(13.5rem, 1fr)); align-items: start; column-gap: 1.5rem }
  .settings > header { grid-column: 1 / -1 }
}
