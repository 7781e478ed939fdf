.maps { display: grid; grid-template-columns: repeat(auto-fit, minmax(min(18rem, 100%), 1fr)); gap: 1.5rem var(--gutter) }
figure { display: grid; grid-template-columns: 1.1rem 1.1rem repeat(5, minmax(0, 1fr)); gap: 3px; align-content: start; margin: 0; break-inside: avoid; print-color-adjust: exact }
figcaption { grid-column: 3 / -1; margin: 0 0 .25rem; font-weight: 600; color: var(--foreground) }
.axis, .tick { place-self: center; font-size: .8rem; color: var(--muted-foreground) }
.upright { grid-area: 2 / 1 / span 5; writing-mode: vertical-rl; rotate: 180deg }
.across { grid-column: 3 / -1 }
.corner { grid-column: 1 / 3 }

.square { display: flex; flex-wrap: wrap; place-content: center; gap: 3px; min-height: 3.1rem; padding: 3px; border-radius: 5px; background: color-mix(in srgb, var(--within) 11%, transparent) }
.too-high { background: repeating-linear-gradient(135deg, transparent 0 5px, color-mix(in srgb, var(--over) 10%, transparent) 0 7px) color-mix(in srgb, var(--over) 11%, transparent) }
a { padding: 0 .4rem; border: 1.5px solid var(--foreground); border-radius: 1rem; background: var(--foreground); color: var(--background); font-size: .75rem; font-weight: 600; text-decoration: none }
a.on-promise { border-style: dashed; background: var(--background); color: var(--foreground) }
