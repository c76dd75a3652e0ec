/* A long list scrolls by itself, so that the buttons below it stay in sight. */
.asked { max-height: 45dvh; overflow-y: auto; margin: 0; padding: 0; list-style: none; border-top: 1px solid var(--border) }
.asked li { display: flex; gap: 1rem; justify-content: space-between; margin: 0; padding-block: 0.5rem }
.asked li + li { border-top: 1px solid var(--border) }
.asked small { display: block; color: var(--muted-foreground) }
.asked span { white-space: nowrap }

.report { display: flex; align-items: start }
.report > div { flex: 1; min-width: 0 }
.report p { margin: 0.35rem 0 0 }
