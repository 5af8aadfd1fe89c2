h3, p { margin: 0 }
h3 { font-size: 0.88rem }

.forecast { display: grid; gap: 0.3rem; font-size: 0.86rem }

.remedy { display: grid; grid-template-columns: minmax(0, 1fr) auto; gap: 0.2rem 0.75rem; height: auto; padding-block: 0.35rem; font-size: inherit; text-align: start; white-space: normal }
.remedy small { color: var(--good) }
