// Puts failures in order of their scores.
import ./scoring { Basis, Risk }

// A failure that has been rated, and isn't retired. It's outdated if any of its ratings is for an
// earlier wording.
pub data Scored { key number: Int, title: Text, risk: Risk, is_outdated: Bool, is_accepted: Bool }

// Of two failures with the same score, the more serious comes first, and then the one listed first.
pub fn worst_first(failures: [Scored], basis: Basis) -> List<Scored> {
  claim is_permutation(result, failures)
  claim every later in 0..result.size {
    every earlier in 0..later { may_precede(result[earlier], result[later], basis) }
  }

  failures.sorted_by(it => (-it.risk.score(basis), -it.risk.seriousness, it.number))
}

// Equal scores share a place, as in 1, 2, 2, 4.
pub fn place(failures: [Scored], risk: Risk, basis: Basis) -> Int {
  1 + failures.count(other => other.risk.score(basis) > risk.score(basis))
}

// ## What the claims mean

spec fn may_precede(upper: Scored, lower: Scored, basis: Basis) -> Bool {
  (above, below) = (upper.risk, lower.risk)
  if above.score(basis) != below.score(basis) { return above.score(basis) > below.score(basis) }
  if above.seriousness != below.seriousness { return above.seriousness > below.seriousness }
  upper.number <= lower.number
}

// Down a ranking, a failure's place is its row's number, unless it ties with the row above and
// shares that one's place.
pub proof fn places_follow_rows(failures: [Scored], basis: Basis, row: Size) {
  require row < failures.size

  spec ranked = worst_first(failures, basis)
  spec risk = ranked[row].risk
  claim if row > 0 and ranked[row - 1].risk.score(basis) == risk.score(basis) {
    place(ranked, risk, basis) == place(ranked, ranked[row - 1].risk, basis)
  } else {
    place(ranked, risk, basis) == row + 1
  }

  if row == 0 or ranked[row - 1].risk.score(basis) != risk.score(basis) {
    place_at_boundary(ranked, risk, basis, row)
  }
}

proof fn place_at_boundary(ranked: [Scored], risk: Risk, basis: Basis, row: Size) {
  require row <= ranked.size
  require every i, other in ranked { (other.risk.score(basis) > risk.score(basis)) == (i < row) }
  claim place(ranked, risk, basis) == row + 1
}

// ## The harm that must never happen

// A riskier failure never looks as unimportant as a safer one, however the list is ordered.
pub proof fn riskier_is_placed_higher(failures: [Scored], basis: Basis, i: Size, safer: Risk) {
  require i < failures.size and failures[i].risk.score(basis) > safer.score(basis)
  claim place(failures, failures[i].risk, basis) < place(failures, safer, basis)
}

// Accepting a risk can't move it, or any other, to a place where it would get less attention.
pub proof fn marks_move_nothing(failures: [Scored], marked: [Scored], basis: Basis, risk: Risk) {
  require marked.size == failures.size
  require every i, failure in failures {
    marked[i] == Scored { ..failure, is_accepted: marked[i].is_accepted }
  }

  claim place(marked, risk, basis) == place(failures, risk, basis)
}
