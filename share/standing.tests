// Its proven score is 12, and its promised one is 4.
const risk = Risk {
  seriousness: 4,
  panel_likelihood: 5,
  proven_likelihood: 3,
  promised_likelihood: 1,
}

test "a proven score at the limit is within it, and a promise doesn't bring one within it" {
  expect Standing.on(risk, 12, is_retired: false, is_accepted: false) is :within
  expect Standing.on(risk, 11, is_retired: false, is_accepted: false) is :over
  expect Standing.on(none, 25, is_retired: false, is_accepted: false) is :unrated
}

test "an accepted failure has a standing of its own" {
  expect Standing.on(risk, 11, is_retired: false, is_accepted: true) is :accepted
}
