.bill { display: grid; margin: 0; font-variant-numeric: tabular-nums }
.bill > div { display: flex; gap: 1rem; justify-content: space-between; align-items: baseline; padding-block: 0.35rem }
.bill dt { margin: 0; font-size: inherit; font-weight: 400; color: var(--foreground) }
.bill dd { margin: 0; white-space: nowrap }
.bill small { display: block; color: var(--muted-foreground) }
.bill .total { border-top: 1px solid var(--foreground) }
.bill .total > * { font: 700 1.2rem var(--font-heading) }
.bill .total + div { padding-block: 0 }
.bill .total + div > * { color: var(--muted-foreground) }
