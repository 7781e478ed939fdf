.spread { display: grid; gap: .4rem; margin: 0 }
.spread ol { display: grid; grid-template-columns: repeat(5, 1fr); gap: 3px; padding: 0; list-style: none }
.spread li { display: grid; align-content: space-between; margin: 0; padding: .4rem .1rem; border-radius: 6px; background: var(--muted); text-align: center }
.spread .taken { background: var(--primary); color: var(--primary-foreground) }
.unchosen { color: var(--muted-foreground) }
.votes { font-weight: 650 }
.unchosen .votes { font-weight: 400 }
.level { font-size: .7rem }
.levels { font-size: .9em }
