// Listing, rewording and retiring the ways that a product could fail.
import calls { Edit, Seen }
import server/backend { Tx, User }
import server/private_rows { Private }
import ../share/codes { failure_code }
import ../share/details { Explanation, FailureDetails }
import ./access
import ./changes
import ./history
import ./rows { Event, EventKind, Failure }
import ./state { State }

// Returns the failure's number. None is ever deleted, so a number is never used twice.
export mutation add(
  user: User,
  edit db: State,
  edit tx: Tx,
  review_id: Text,
  details: FailureDetails,
) -> Int {
  member = access.enter(db, user, review_id)
  member.check_takes_part()
  number = db.failures.count_under(review_id) + 1
  db.failures.insert((review_id, number), Private(review_id, Failure {
    details,
    author_id: user.id,
  }))

  changes.record(edit db, edit tx, member, event(:listed, number, describe(details)))
  number
}

export mutation reword(
  user: User,
  edit db: State,
  edit tx: Tx,
  review_id: Text,
  number: Int,
  change: Edit<FailureDetails>,
) -> FailureDetails {
  member = access.enter(db, user, review_id)
  saved = access.failure_for(db, member, number, :reword)
  details = change.over(saved.details)
  if details != saved.details {
    reworded = Failure { ..saved, details, revision: saved.revision + 1 }
    db.failures.put((review_id, number), Private(review_id, reworded))
    changes.record(edit db, edit tx, member, event(:reworded, number, describe(details)))
  }

  details
}

// Takes a failure off the rankings, as for a duplicate or a part that has left the design.
export mutation retire(
  user: User,
  edit db: State,
  edit tx: Tx,
  review_id: Text,
  number: Int,
  change_count: Seen<Int>,
  reason: Explanation,
) {
  member = access.enter(db, user, review_id)
  saved = access.failure_for(db, member, number, :retire)
  change_count.check_unchanged(history.change_count(db, member, number))
  db.failures.put((review_id, number), Private(review_id, Failure { ..saved, retired_for: reason }))
  changes.record(edit db, edit tx, member, event(:retired, number, reason))
}

export mutation restore(
  user: User,
  edit db: State,
  edit tx: Tx,
  review_id: Text,
  number: Int,
  change_count: Seen<Int>,
) {
  member = access.enter(db, user, review_id)
  saved = access.failure_for(db, member, number, :restore)
  change_count.check_unchanged(history.change_count(db, member, number))
  db.failures.put((review_id, number), Private(review_id, Failure { ..saved, retired_for: none }))
  changes.record(edit db, edit tx, member, event(:restored, number, ""))
}

fn event(kind: EventKind, number: Int, detail: Str) -> Event {
  Event { kind, failure: number, summary: "{kind.name} {failure_code(number)}", detail }
}

fn describe(details: FailureDetails) -> Text {
  history.describe([
    ("Failure", details.title),
    ("Part", details.component),
    ("Cause", details.cause),
    ("Harm", details.harm),
  ])
}
