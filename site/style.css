@import "stet/look";

/* Ink on newsprint. Color is kept for the teams, and for what doesn't fit. */
@palette { color: #1f4e79; gray: warm; buttons: ink }

:root {
  --radius: 4px;
  --font-heading: "Iowan Old Style", Charter, Georgia, "Liberation Serif", serif;
}

h1 { font-size: 2.1rem; letter-spacing: -0.01em }
h2 { font-size: 1.35rem }
h3 { font-size: 1.15rem }
h1, h2, h3 { font-family: var(--font-heading); font-weight: 700; overflow-wrap: anywhere }

/* A name may be an address, with nowhere to break. A table sizes its own columns by whole words. */
main { overflow-wrap: anywhere }
main table { overflow-wrap: break-word }

/* The frame */

.shell > header { border-bottom: 3px double var(--foreground) }
.brand { font: 700 1.25rem var(--font-heading) }
.account { height: auto; margin-inline-start: auto; text-align: start; line-height: 1.2 }
.account small { display: block; font-weight: 400; color: var(--muted-foreground) }

.lobby { padding-top: 9vh }
.masthead { justify-items: center; padding-bottom: 1.25rem; border-bottom: 3px double; text-align: center }
.masthead svg { width: 2.25rem; height: 2.25rem; margin-inline: auto }
.masthead .nameplate { font: 700 clamp(1.7rem, 7vw, 2.6rem) var(--font-heading); color: var(--foreground) }

/* A screen's main column and the narrow one beside it, which goes below on a phone. */
.with-aside { display: grid; grid-template-columns: minmax(0, 1fr); gap: 2rem; align-items: start; margin-top: 1.75rem }
@media (min-width: 60rem) {
  .with-aside { grid-template-columns: minmax(0, 1fr) 21rem }
  .with-aside > aside { padding-inline-start: 2rem; border-inline-start: 1px solid var(--border) }
}

.stack > * + h2 { margin-top: 1.25rem }
h1 a { color: inherit; text-decoration-color: var(--border) }
.byline { display: inline-flex; flex-wrap: wrap; gap: 0.1rem 0.9rem }
.make-room { margin-top: 1rem }
.make-room .row-actions { flex-wrap: wrap; padding-block: 0.25rem }
.plan { display: grid; gap: 0.5rem; padding: 0.75rem 1rem; border: 1px dashed var(--input); border-radius: var(--radius); background: var(--card) }
.alert { max-width: none }
.decision { padding-top: 1rem; border-top: 1px solid var(--border) }

/* Tables and forms */

.titled { display: grid; padding-block: 0.2rem }
.titled small { color: var(--muted-foreground) }
.titled a { justify-self: start; font-weight: 600; color: inherit; text-decoration-color: var(--border) }
b { font-weight: 600 }
.row-actions { display: flex; gap: 0.25rem; align-items: center; justify-content: end }
.picker > * { margin: 0 }
.picker { display: grid; gap: 0.4rem }
.multi-select .field-error { flex-basis: 100% }
.form-buttons { display: flex }
.form-buttons > span { margin-inline-end: auto }
.large-bar { --bar-height: 2rem; --gap: 0.75rem }

/* A dialog that's drawn in a table's cell would inherit its layout. */
dialog.question { text-align: start; white-space: normal }
.impact { padding-inline: 0.75rem; border-radius: var(--radius); background: var(--muted) }

/* Signing in */

.sign-in { width: 100%; max-width: 24rem; margin-inline: auto }
.sign-in h1 { font-size: 1.5rem }
.signed-out { visibility: hidden }
.sign-in-again { width: 26rem; border: 0; background: none; box-shadow: none }
.sign-in-again[open] { display: grid; gap: 1rem }
.sign-in-again > .row { order: -1 }
.sign-in-again::backdrop { background: var(--background) }
fieldset[name=code] { display: contents }
