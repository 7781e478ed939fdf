// A reviewer's rating of a failure.
import calls { Edit, Seen }
import server/backend { Tx, User }
import server/private_rows { Private }
import ../share/codes { failure_code }
import ../share/details { RatingDetails }
import ./access
import ./changes
import ./on_file
import ./rows { Event, Rating }
import ./state { State }

// Gives, changes or confirms the user's rating, which is none until they've given one. `revision`
// is the failure's as they saw it, so nobody rates words that they haven't read.
export mutation rate(
  user: User,
  edit db: State,
  edit tx: Tx,
  review_id: Text,
  number: Int,
  revision: Seen<Int>,
  change: Edit<RatingDetails?>,
) -> RatingDetails? {
  claim if succeeds {
    on_file.failure(db, review_id, number)?.revision == revision.value
      and on_file.rating(db, review_id, number, user.id)?.failure_revision == revision.value
  }

  member = access.enter(db, user, review_id)
  failure = access.failure_for(db, member, number, :rate)
  revision.check_unchanged(failure.revision)
  earlier = access.own_rating(db, member, number)
  details =
    change.over(earlier?.details) else fail calls.invalid("Choose a seriousness and a likelihood.")

  rating = Rating { details, failure_revision: failure.revision }
  if earlier != rating {
    db.ratings.put((review_id, number, user.id), Private(review_id, rating))
    changes.record(edit db, edit tx, member, event(number, details))
  }

  details
}

// Its claim spares each proof of a rule from following the words.
fn event(number: Int, details: RatingDetails) -> Event {
  claim result.kind is :rated and result.failure == number

  levels = "seriousness {details.seriousness}, likelihood {details.likelihood}"
  Event {
    kind: :rated,
    failure: number,
    summary: "rated {failure_code(number)}: {levels}",
    detail: details.reason,
  }
}
