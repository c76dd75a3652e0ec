[data-team=advertising] { background: light-dark(#c98a1b, #d9a441) }
[data-team=audience] { background: light-dark(#2a8a80, #45ada2) }
[data-team=editorial] { background: light-dark(#35609c, #6f9bdb) }
[data-team=engineering] { background: light-dark(#8a5a9e, #b288c4) }
.shared { background: light-dark(#aaa396, #7d776d) }

/* What isn't on the page yet is hatched. */
.requested, .overrun {
  --ink: var(--foreground);
  background: repeating-linear-gradient(135deg, var(--ink) 0 12.5%, var(--card) 0 50%) 0 0 / 8px 8px;
  box-shadow: inset 0 0 0 1px var(--ink);
}
.overrun { --ink: var(--destructive); min-width: 3px }

/* On a page that's over, the pieces run on past the limit, and this covers that part of them. */
.excess { position: relative; min-width: 3px; background: var(--destructive) }

.weight-bar { isolation: isolate; display: flex; height: var(--bar-height, 1.25rem); margin-block: 0.25rem; print-color-adjust: exact }
.allowance { position: relative; display: flex; background: var(--accent) }
.piece { flex: none }
.piece:not(.requested) { box-shadow: inset -1px 0 var(--card) }

/* The limit */
.allowance::after { content: ""; position: absolute; z-index: 1; inset: -0.25rem -1px -0.25rem auto; width: 2px; background: var(--foreground) }

.legend { display: flex; flex-wrap: wrap; gap: 0.25rem 1rem; padding: 0; list-style: none; font-size: 0.9em; color: var(--muted-foreground) }
.legend li { margin: 0 }
.team { white-space: nowrap }
.swatch { display: inline-block; width: 0.7em; height: 0.7em; margin-inline-end: 0.4em; print-color-adjust: exact }
