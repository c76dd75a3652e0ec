.history { display: grid; gap: 0.7rem; margin: 0; padding: 0; list-style: none }
.history li { margin: 0 }
.history small { display: block; color: var(--muted-foreground) }
.history p, .history small { margin: 0 }
