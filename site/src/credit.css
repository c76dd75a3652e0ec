small { display: block; margin: 0; color: var(--muted-foreground) }
