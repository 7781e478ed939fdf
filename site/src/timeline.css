.timeline { max-width: 48rem; padding: 0; list-style: none; overflow-wrap: anywhere }
li { position: relative; display: grid; grid-template-columns: 1.75rem minmax(0, 1fr); gap: .75rem; padding-bottom: 1rem; margin: 0 }
li:not(:last-child)::before { content: ""; position: absolute; inset-block: 1.75rem 0; inset-inline-start: .85rem; border-inline-start: 1px solid var(--border) }
.mark { display: grid; place-items: center; height: 1.75rem; border-radius: 50%; background: var(--muted); color: var(--muted-foreground) }
.summary { padding-top: .15rem }
.detail { font-size: .9em }
.kind-passed { background: var(--within); color: var(--background) }
.kind-failed { background: var(--over); color: var(--background) }
