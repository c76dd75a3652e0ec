.offers { display: grid; gap: 0.4rem; margin: 0; padding: 0; list-style: none }
.offers li, .trade p { margin: 0 }
.offers label { display: flex; gap: 0.5rem; align-items: center }
.offers input { flex: none; margin-block: 0 }
.trade { padding-top: 0.5rem; border-top: 1px solid var(--foreground) }
.trade b { font: 700 1.2rem var(--font-heading) }
