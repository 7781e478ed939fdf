.result { padding: .55rem .75rem; border-radius: var(--radius); background: color-mix(in srgb, var(--tone) 9%, transparent) }
.outcome-passed { --tone: var(--within) }
.outcome-failed { --tone: var(--over) }
.outcome-passed.outdated { --tone: var(--unproven) }
