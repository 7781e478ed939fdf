section { max-width: 48rem }
li { position: relative; gap: .8rem }
li a { color: inherit; font-weight: 500; text-decoration: none; overflow-wrap: anywhere }
li a::after { content: ""; position: absolute; inset: 0 }
li:hover a { color: var(--primary-text); text-decoration: underline }
.unrated { display: grid; flex: none; place-items: center; width: 2rem; height: 2rem; border-radius: 50%; background: var(--muted); color: var(--muted-foreground) }
