@import "stet/look";

/* The build works out the page's colors from this one. `stet doc PAGE-PARTS.look` has the other settings, and the classes. */
@palette { color: #1d5c96; gray: cool }

:root {
  --over: light-dark(#b9302b, #f58a82);
  --within: light-dark(#1d7563, #62c9b0);
  --unproven: light-dark(#b9770e, #e8b04b);
  --gutter: clamp(1.5rem, 8vw, 7rem);  /* between what's proven and what's promised */
}

/* Layouts here are spaced by their gaps, which the margins of prose would add to. */
:where(p, dl, ol, ul, h2, h3):where(:not(main > *, dialog > *, hgroup > *)) { margin-block: 0 }
section > header.row { min-height: 2.25rem; margin: 0; align-items: center }
td { --score-size: 1.75rem }

.sign-in { width: 100%; max-width: 24rem; margin-inline: auto }
.signed-out { visibility: hidden }
.sign-in-again { width: 26rem; border: 0; background: none; box-shadow: none }
.sign-in-again[open] { display: grid; gap: 1rem }
.sign-in-again > .row { order: -1 }
.sign-in-again::backdrop { background: var(--background) }

.signed-in-as { flex-wrap: nowrap; justify-content: space-between }
.signed-in-as a { flex-wrap: nowrap; min-width: 0; color: inherit; text-decoration: none }
.signed-in-as .wide-only { max-width: 14rem; overflow: hidden; text-overflow: ellipsis; white-space: nowrap }
.signed-in-as button { flex: none }
.who bdi { font-weight: 600 }
.who, .email { overflow-wrap: anywhere }
.list small:has(.who) { white-space: normal }  /* The look would cut the address short. */
.unusual-mark { height: auto; white-space: normal }
.duties { --gap: .3rem; flex-wrap: wrap }
.short-form { max-width: 28rem }
.form-dialog { width: 38rem }

/* What someone has typed keeps its line breaks, and can't push the page wider. */
.typed { white-space: pre-line; overflow-wrap: anywhere }
h1, h2, h3, hgroup > p { overflow-wrap: anywhere }

/* Checkboxes and radio buttons that each have a line of explanation. */
.choices { display: grid; gap: .35rem; align-content: start }
.choice { display: flex; align-items: center; gap: .65rem; width: auto; padding: .4rem .7rem; border: 1px solid var(--border); border-radius: var(--radius); cursor: pointer }
.choice small { display: block; font-weight: 400; color: var(--muted-foreground) }
.choice:has(:checked) { border-color: var(--primary); background: color-mix(in srgb, var(--primary) 8%, transparent) }

.code { color: var(--muted-foreground); font-variant-numeric: tabular-nums; font-weight: 400 }
.facts dt { font-size: .85em; font-weight: 500; color: var(--muted-foreground) }
.facts dd { margin: 0 }
.choice:has(:disabled) { opacity: .5; cursor: not-allowed }
.form-halves { display: grid; grid-template-columns: repeat(auto-fit, minmax(min(15rem, 100%), 1fr)); gap: 1rem }

/* A score over the limit is square as well as red, and one within it is round. */
.score {
  --tone: var(--within);
  display: inline-grid;
  flex: none;
  place-items: center;
  width: var(--score-size, 2rem);
  height: var(--score-size, 2rem);
  border: 2px solid transparent;
  border-radius: 50%;
  background: var(--tone);
  color: var(--background);
  font-size: calc(var(--score-size, 2rem) * .44);
  font-weight: 650;
  font-variant-numeric: tabular-nums;
  line-height: 1;
  print-color-adjust: exact;
}
.score.over { --tone: var(--over); border-radius: 20% }
.score.unproven { border: 2px dashed var(--tone); background: none; color: var(--tone) }
