@import "stet/look";

/* The build works out the page's colors from this one. `stet doc PAGE-PARTS.look` has the other settings, and the classes. */
@palette { color: #1d5c96; gray: cool }

.sign-in { width: 100%; max-width: 24rem; margin-inline: auto }
.signed-out { visibility: hidden }
.sign-in-again { width: 26rem; border: 0; background: none; box-shadow: none }
.sign-in-again[open] { display: grid; gap: 1rem }
.sign-in-again > .row { order: -1 }
.sign-in-again::backdrop { background: var(--background) }
fieldset[name=code] { display: contents }

.signed-in-as { flex-wrap: nowrap; justify-content: space-between }
.signed-in-as a { flex-wrap: nowrap; min-width: 0; color: inherit; text-decoration: none }
.duties { --gap: .3rem }
.form-dialog { width: 38rem }

/* What someone has typed keeps its line breaks, and can't push the page wider. */
.typed { white-space: pre-line; overflow-wrap: anywhere }
h1, h2, h3 { overflow-wrap: anywhere }
