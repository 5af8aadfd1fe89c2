h3, p, dl, dd { margin: 0 }

:global(.why) > .who { align-items: center; justify-content: space-between }
.who h2 { display: flex; align-items: center; gap: 0.5rem }

.facts { display: grid; grid-template-columns: auto 1fr; gap: 0.1rem 0.9rem; font-size: 0.86rem }
.facts dt { color: var(--muted-foreground); font-size: inherit }

.verdict {
  --tone: var(--moonlight);
  padding: 0.6rem 0.75rem;
  border-radius: 8px;
  background: color-mix(in srgb, var(--tone) 10%, transparent);
  font-size: 0.88rem;
}
.verdict h3 { margin-bottom: 0.15rem; font-size: 1.05rem; color: var(--tone) }
.verdict.good { --tone: var(--good) }
.verdict.bad { --tone: var(--bad) }
