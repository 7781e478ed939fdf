@import "stet/look";

/* The build works out the page's colors from this one. `stet doc PAGE-PARTS.look` has the other settings, and the classes. */
@palette { color: #1d5c96; gray: cool }

.sign-in { width: 100%; max-width: 24rem; margin-inline: auto }
.signed-out { visibility: hidden }
.sign-in-again { width: 26rem; border: 0; background: none; box-shadow: none }
.sign-in-again[open] { display: grid; gap: 1rem }
.sign-in-again > .row { order: -1 }
.sign-in-again::backdrop { background: var(--background) }
fieldset[name=code] { display: contents }

.signed-in-as { flex-wrap: nowrap; justify-content: space-between }
.signed-in-as a { flex-wrap: nowrap; min-width: 0; color: inherit; text-decoration: none }
.duties { --gap: .3rem }
.form-dialog { width: 38rem }

/* What someone has typed keeps its line breaks, and can't push the page wider. */
.typed { white-space: pre-line; overflow-wrap: anywhere }
h1, h2, h3 { overflow-wrap: anywhere }

/* Checkboxes and radio buttons that each have a line of explanation. */
.choices { display: grid; gap: .35rem; align-content: start }
.choice { display: flex; align-items: center; gap: .65rem; width: auto; padding: .4rem .7rem; border: 1px solid var(--border); border-radius: var(--radius); cursor: pointer }
.choice small { display: block; font-weight: 400; color: var(--muted-foreground) }
.choice:has(:checked) { border-color: var(--primary); background: color-mix(in srgb, var(--primary) 8%, transparent) }

.code { color: var(--muted-foreground); font-variant-numeric: tabular-nums; font-weight: 400 }
.facts dt { font-size: .85em; font-weight: 500; color: var(--muted-foreground) }
.facts dd { margin: 0 }
