fn panel(ratings: [(Level, Level)]) -> List<Opinion> {
  ratings.map(((seriousness, likelihood)) => Opinion { seriousness, likelihood })
}

fn scores(opinions: [Opinion], promises: [(Level, Status)]) -> List<Int> {
  risk = assess(opinions, promises.map(((likelihood, status)) => Promise { likelihood, status }))
    else return []
  Basis.all.map(basis => risk.score(basis))
}

test "the highest seriousness is multiplied by the middle likelihood, and not the average" {
  expect scores(panel([(2, 5), (4, 1), (3, 1)]), []) == [4, 4, 4]
}

test "an even panel takes the higher of its two middle likelihoods" {
  expect scores(panel([(3, 5), (3, 1), (3, 4), (3, 2)]), []) == [12, 12, 12]
}

test "a failure that nobody has rated has no score, whatever its safeguards" {
  expect scores([], [(1, :verified)]).is_empty()
}

test "each status of a safeguard counts toward the right scores" {
  opinions = panel([(5, 4)])
  expect scores(opinions, [(2, :promised)]) == [20, 20, 10]
  expect scores(opinions, [(2, :verified)]) == [20, 10, 10]
  expect scores(opinions, [(2, :failed), (1, :withdrawn)]) == [20, 20, 20]
  expect scores(opinions, [(2, :verified), (1, :promised), (3, :verified)]) == [20, 10, 5]
}

test "a safeguard doesn't raise a likelihood that the panel has since lowered" {
  expect scores(panel([(5, 1)]), [(3, :verified), (2, :promised)]) == [5, 5, 5]
}

test "the middle likelihood is the one halfway along the sorted ratings" (opinions: List<Opinion>) {
  sorted = opinions.map(opinion => opinion.likelihood).sorted()
  expect panel_opinion(opinions)?.likelihood == sorted.get(sorted.size / 2)
}
