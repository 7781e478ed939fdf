/* On a phone, the look would give Settings a line of its own. */
header { display: grid; grid-template-columns: minmax(0, 1fr) auto }

@media (width < 40rem) {
  header { align-items: start; column-gap: .25rem }
}
