// Today's scores are never saved. They're worked out from the rows each time, so they can't go
// stale.
import ../share/scoring { Opinion, Promise, Risk }
import ./access { Member }
import ./on_file
import ./rows { Failure, Rating }
import ./state { State }

// The caller passes `ratings`, so that one who needs them too doesn't read them twice.
pub fn of_failure(
  db: State,
  member: Member,
  number: Int,
  failure: Failure,
  ratings: [(Text, Rating)],
) -> Risk? {
  proved require ratings == on_file.rating_rows(db, member.review_id(), number)
    .map(((key, stored)) => (key.2, on_file.inside(stored)))
  claim on_file.has_risk(db, member.review_id(), number, failure, result)

  // Nobody is told that a failure has been made safer, unless one of its own safeguards has passed
  // a test against the words that they're reading.
  claim if result is some(risk) and risk.score(:proven) < risk.score(:panel) {
    any (_, stored) in on_file.safeguard_rows(db, member.review_id(), number) {
      on_file.inside(stored).last_test is some(done)
        and done.outcome is :passed
        and done.failure_revision == failure.revision
        and not on_file.inside(stored).is_withdrawn
    }
  }

  opinions = opinions_in(ratings)
  prove opinions == on_file.opinions(db, member.review_id(), number)
  scoring.assess(opinions, promises_of(db, member, number, failure))
}

// What the risk would be without the ratings for earlier wording. This is only ever shown to an
// approver, and decides nothing.
pub fn of_current_wording(db: State, member: Member, number: Int, failure: Failure) -> Risk? {
  claim if result is some(risk) {
    scoring.follows_from(
      risk,
      on_file.current_opinions(db, member.review_id(), number, failure),
      on_file.promises(db, member.review_id(), number, failure),
    )
  }

  current =
    access.ratings(db, member, number).filter(((_, rating)) => not rating.is_outdated(failure))
  opinions = opinions_in(current)
  prove opinions == on_file.current_opinions(db, member.review_id(), number, failure)
  scoring.assess(opinions, promises_of(db, member, number, failure))
}

fn opinions_in(ratings: [(Text, Rating)]) -> List<Opinion> {
  ratings.map(((_, rating)) => {
    Opinion { seriousness: rating.details.seriousness, likelihood: rating.details.likelihood }
  })
}

fn promises_of(db: State, member: Member, number: Int, failure: Failure) -> List<Promise> {
  access.safeguards(db, member, number).map(((_, safeguard)) => {
    Promise { likelihood: safeguard.details.likelihood, status: safeguard.status(failure) }
  })
}
