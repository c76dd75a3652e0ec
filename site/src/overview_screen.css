.page-cards { display: grid; gap: 0.75rem; margin: 0; padding: 0; list-style: none }

/* The name and the room are above the bar, and the small print is below it. */
.page-card { position: relative; display: grid; grid-template-columns: 1fr auto; gap: 0.4rem 1rem; align-items: baseline; margin: 0 }
.page-card:hover { border-color: var(--input) }
.page-card > :global(.weight-bar) { grid-column: 1 / -1 }
.page-card small { color: var(--muted-foreground) }
.page-card small:last-child, .room { text-align: end }
.room b { font: 700 1.35rem var(--font-heading) }

/* The link covers its card. */
.page-card a { color: inherit; text-decoration: none }
.page-card a::after { content: ""; position: absolute; inset: 0 }

.getting-started { max-width: 40rem }
.getting-started li + li { margin-top: 0.5rem }
