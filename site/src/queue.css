.queue { margin: 0; padding: 0; list-style: none }
.queue li { display: grid; gap: 0.25rem; margin: 0; padding-block: 0.8rem; border-top: 1px solid var(--border) }
.queue li:first-child { padding-top: 0; border-top: 0 }
.queue a { justify-self: start; font-weight: 600; color: inherit; text-decoration-color: var(--border) }
.queue small { margin: 0; color: var(--muted-foreground) }
.cost { display: flex; flex-wrap: wrap; gap: 0.25rem 0.5rem; align-items: center; margin: 0 }
