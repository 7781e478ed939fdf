.safeguard, .facts { --gap: .65rem }
.heading { display: flex; align-items: start; justify-content: space-between; gap: 1rem }
.withdrawn { background: none; box-shadow: none; color: var(--muted-foreground) }
.withdrawn h3 { text-decoration: line-through }
