.workings { --score-size: 3.25rem; display: grid; grid-template-columns: repeat(auto-fit, minmax(min(17rem, 100%), 1fr)); gap: .75rem; padding: .5rem 0 0; list-style: none }
li { display: flex; align-items: center; gap: .9rem; margin: 0; padding: .9rem }
.basis-proven { border-color: var(--foreground) }
.basis-promised { border-style: dashed; box-shadow: none }
h2 { font-size: 1rem }
