.safeguard, .facts { --gap: .65rem }
.heading { display: flex; align-items: start; justify-content: space-between; gap: 1rem }
.withdrawn { background: none; box-shadow: none; color: var(--muted-foreground) }
.withdrawn h3 { text-decoration: line-through }
.result { padding: .55rem .75rem; border-radius: var(--radius); background: color-mix(in srgb, var(--tone) 9%, transparent) }
.outcome-passed { --tone: var(--within) }
.outcome-failed { --tone: var(--over) }
.outcome-passed.outdated { --tone: var(--unproven) }
