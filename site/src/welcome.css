.welcome {
  display: grid;
  grid-template-columns: repeat(auto-fit, minmax(min(20rem, 100%), 1fr));
  gap: 2rem 4rem;
  place-content: center;
  align-items: center;
  max-width: 60rem;
  min-height: 100dvh;
  margin-inline: auto;
  padding: 1.5rem;
}
.name { display: flex; gap: .5rem; align-items: center; font-size: 1.15rem; font-weight: 650; color: var(--primary-text) }
.motto { font-size: clamp(1.5rem, 4vw, 2.1rem); font-weight: 650; line-height: 1.2; letter-spacing: -.02em }
ol { display: grid; gap: .4rem; padding-inline-start: 1.25rem; color: var(--muted-foreground) }
strong { color: var(--foreground) }
