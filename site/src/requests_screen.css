.heading { margin-bottom: 0.5rem }
.heading + :global(*) { margin-top: 0 }
