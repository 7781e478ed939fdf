fn scored(number: Int, seriousness: Int, proven: Int, promised: Int) -> Scored {
  risk = Risk {
    seriousness,
    panel_likelihood: 5,
    proven_likelihood: proven,
    promised_likelihood: promised,
  }

  Scored { number, title: "Leak", risk, is_outdated: false, is_accepted: false }
}

// Each row's place and its failure's number, from the top.
fn rows(failures: [Scored], basis: Basis) -> List<(Int, Int)> {
  worst_first(failures, basis).map(it => (place(failures, it.risk, basis), it.number))
}

test "equal scores share a place, and go by seriousness and then by number" {
  failures = [
    scored(5, 2, 2, 2), scored(1, 1, 4, 4), scored(6, 3, 1, 1), scored(4, 4, 1, 1),
    scored(3, 3, 5, 1), scored(2, 2, 2, 1),
  ]
  expect rows(failures, :proven) == [(1, 3), (2, 4), (2, 2), (2, 5), (2, 1), (6, 6)]
  expect rows(failures, :promised) == [(1, 4), (1, 5), (1, 1), (4, 3), (4, 6), (6, 2)]
  expect rows([], :proven).is_empty()
}
