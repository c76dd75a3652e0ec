.thread { display: grid; gap: 1rem; padding: 0; list-style: none }
.thread li { display: grid; grid-template-columns: auto minmax(0, 1fr); gap: 0.75rem; margin: 0 }
.who { margin: 0 }
.words { margin-top: 0.35rem; white-space: pre-wrap }
