form { gap: 1.25rem }
header { display: flex; flex-wrap: wrap; align-items: center; justify-content: space-between; gap: 0.5rem }
header h2, form > p { margin: 0 }
form > p { margin-top: -0.75rem }

fieldset { display: grid; gap: 0.4rem; min-width: 0; margin: 0; padding: 0; border: 0 }
legend { margin-bottom: 0.3rem; padding: 0; font-size: 1.05rem; font-weight: 600 }
legend .muted { font-size: 0.9rem; font-weight: 400 }

.pairs { display: grid; grid-template-columns: repeat(auto-fit, minmax(14rem, 1fr)); gap: 0.75rem }

.line { display: grid; align-items: center; gap: 0.25rem 0.4rem }
.line > :global(input) { width: 100%; min-width: 0 }
.headings { align-items: end; margin-bottom: -0.15rem; font-size: 0.85rem; font-weight: 500 }
.mode-line { grid-template-columns: minmax(0, 1fr) minmax(3rem, 16%) minmax(4.5rem, 16%) 2.75rem }
.region-line, .thirds { grid-template-columns: repeat(3, minmax(0, 1fr)) }
.named { display: flex; align-items: center; gap: 0.5rem; font-weight: 400 }
.add { justify-self: start }

/* A percentage's row is kept while it's gone, so that the fields don't jump as a number is retyped. */
.mode-line:not(.headings) { grid-template-rows: auto minmax(1.4rem, auto); row-gap: 0.1rem }
.percent { grid-column: 1 / -1; line-height: 1.4rem; color: var(--moonlight) }

/* The buttons stay in sight while the form scrolls. */
footer {
  position: sticky;
  bottom: 0;
  display: flex;
  flex-wrap: nowrap;
  align-items: center;
  padding-block: 0.75rem;
  border-top: 1px solid var(--hairline);
  background: var(--popover);
}
.status-line { flex: 1; color: var(--bad) }
