.signed-facts { display: grid; grid-template-columns: repeat(2, minmax(0, 1fr)); gap: .9rem 2rem; margin-bottom: 1.5rem }
.scope { grid-column: 1 / -1 }

@media (width < 40rem) {
  .signed-facts { grid-template-columns: minmax(0, 1fr) }
}
