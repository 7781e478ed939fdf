// What the page is told about a review's failures.
import server/backend { User }
import ../share/details { FailureDetails }
import ./access { FailureAction }
import ./account
import ./history { ShownEntry }
import ./rows { Failure }
import ./state { State }

pub data FailureSummary { key number: Int, details: FailureDetails, retired_for: Text? }

// All that's known of one failure. `allowed` is what the user may do to it.
pub data Dossier {
  summary: FailureSummary,
  author: Text,
  allowed: List<FailureAction>,
  history: List<ShownEntry>,
}

export query list(user: User, db: State, review_id: Text) -> List<FailureSummary> {
  member = access.enter(db, user, review_id)
  access.failures(db, member).map(((number, failure)) => summarize(number, failure))
}

export query dossier(user: User, db: State, review_id: Text, number: Int) -> Dossier {
  member = access.enter(db, user, review_id)
  failure = access.failure(db, member, number)
  Dossier {
    summary: summarize(number, failure),
    author: account.name_of(db, failure.author_id),
    allowed: FailureAction.all.filter(action => member.failure_refusal(failure, action) is none),
    history: history.of_failure(db, member, number),
  }
}

fn summarize(number: Int, failure: Failure) -> FailureSummary {
  FailureSummary { number, details: failure.details, retired_for: failure.retired_for }
}
