// Puts failures in order of their scores.
import ./scoring { Basis, Risk }

// A failure that has been rated, and isn't retired.
pub data Scored { key number: Int, title: Text, risk: Risk }

// Of two failures with the same score, the more serious comes first, and then the one listed first.
pub fn worst_first(failures: [Scored], basis: Basis) -> List<Scored> {
  claim is_permutation(result, failures)
  claim every i in 1..result.size {
    result[i - 1].risk.score(basis) >= result[i].risk.score(basis)
  }

  failures.sorted_by(it => (-it.risk.score(basis), -it.risk.seriousness, it.number))
}

// Equal scores share a place, as in 1, 2, 2, 4.
pub fn place(failures: [Scored], risk: Risk, basis: Basis) -> Int {
  1 + failures.count(other => other.risk.score(basis) > risk.score(basis))
}
