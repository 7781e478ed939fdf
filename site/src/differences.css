.facts { --gap: .5rem; font-weight: 400 }
del { color: var(--muted-foreground) }
ins { text-decoration: none }
