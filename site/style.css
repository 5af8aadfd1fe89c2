@import "stet/look";

@palette { color: #8b9cff; gray: cool }

:root {
  --font-size: 14px;
  --radius: 8px;
  --night: #080b1a;
  --panel: #10152b;
  --hairline: #242b4d;
  --moonlight: #f6ecc9;
  --good: #6fe3b0;
  --bad: #ff8f9e;
}

/* The page is always at night, so the palette's grays give way to its blues. */
:root:has(.console), .console {
  --background: var(--panel);
  --card: var(--panel);
  --popover: #171d3b;
  --secondary: #222a52;
  --muted: #1a2142;
  --accent: #283160;
  --border: var(--hairline);
  --muted-foreground: #9da6cc;
}

body { background: var(--night) }

.console {
  min-height: 100dvh;
  /* A mode's name can be one long word. */
  overflow-wrap: break-word;
  background: var(--night);
}

.bar {
  position: sticky;
  top: 0;
  z-index: 5;
  display: flex;
  flex-wrap: wrap;
  align-items: center;
  gap: 0.5rem 1.75rem;
  padding: 0.65rem 1rem;
  border-bottom: 1px solid var(--hairline);
  background: var(--night);
}

.bar h1 { display: flex; align-items: center; gap: 0.5rem; margin: 0; font-size: 1.15rem }
.bar h1 svg { color: var(--moonlight) }

.extras { display: flex; gap: 0.35rem; margin-inline-start: auto }

.refusal { margin: 0.75rem 1rem 0 }

.deck {
  display: grid;
  grid-template:
    "control summary summary" auto
    "control watch ask" 1fr
    "details details details" auto
    / 19rem minmax(0, 1fr) 24rem;
  gap: 0.75rem;
  padding: 0.75rem 1rem 1.5rem;
}

.column { display: flex; flex-direction: column; gap: 0.75rem; min-width: 0 }
.fill { flex: 1 }
.control { grid-area: control }
.summary { grid-area: summary }
.details { grid-area: details }
.ask { grid-area: ask }
.watch { grid-area: watch }

.panel {
  display: flex;
  flex-direction: column;
  gap: 0.7rem;
  min-width: 0;
  padding: 0.85rem 1rem;
  border: 1px solid var(--hairline);
  border-radius: 12px;
  background: var(--panel);
}

.panel > header { display: flex; flex-wrap: wrap; align-items: baseline; gap: 0.15rem 0.75rem }
.panel h2 { margin: 0; font-size: 1rem }
.panel > header p { margin: 0; font-size: 0.82rem; color: var(--muted-foreground) }

.legend { display: flex; flex-wrap: wrap; gap: 0.2rem 0.85rem; margin: 0; padding: 0; list-style: none }
.legend li { display: flex; align-items: center; gap: 0.35rem; margin: 0; font-size: 0.76rem; color: var(--muted-foreground) }

/* Each region has one color all over the page. */
.home-us_west { --home: #ffab5e }
.home-us_east { --home: #6fb7ff }
.home-brazil { --home: #7fe08a }
.home-europe { --home: #c79bff }
.home-asia { --home: #ff86c2 }
.home-australia { --home: #f4e66a }
.dot { display: inline-block; flex: none; width: 0.55rem; height: 0.55rem; border-radius: 50%; background: var(--home) }

dialog h2:focus { outline: none }

/* A long form's footer sticks to the dialog's edge, and a field that's focused stays clear of it. */
dialog.long { width: 38rem; padding-bottom: 0; scroll-padding-bottom: 6rem }

@media (max-width: 1540px) {
  .bar { column-gap: 1rem }
  .copy .words { position: absolute; clip-path: inset(50%); width: 1px; overflow: hidden; white-space: nowrap }
}

@media (max-width: 1439px) {
  .extras .words { position: absolute; clip-path: inset(50%); width: 1px; overflow: hidden; white-space: nowrap }
}

@media (max-width: 1240px) {
  .deck { grid-template: "summary summary" "watch ask" "control control" "details details" / minmax(0, 1fr) 23rem }
}

@media (max-width: 860px) {
  .bar { position: static; gap: 0.6rem }
  .bar h1 { flex-basis: 100% }
  .deck { grid-template: none / minmax(0, 1fr); padding-inline: 0.5rem }

  /* In one column, the answer comes straight after the sky, and the settings after that. */
  .column { display: contents }
  .summary, .details { grid-area: auto }
  .details { order: 3 }
  .watch > :last-child, .ask > :last-child { order: 2 }
}

@media (max-width: 520px) {
  .details [role="tablist"] { flex-wrap: wrap }
  dialog.long { width: 100%; max-width: none; height: 100dvh; max-height: none; margin: 0; padding-inline: 1rem; border: 0; border-radius: 0 }
}
