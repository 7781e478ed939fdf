.facts { --gap: .5rem; font-weight: 400 }
del { color: var(--muted-foreground) }
ins { text-decoration: none }
.wording { display: grid; gap: .3rem }

@media (width >= 40rem) {
  .wording { padding-block: .5rem }
}
