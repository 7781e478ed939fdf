// Today's scores are never saved. They're worked out from the rows each time, so they can't go
// stale.
import ../share/scoring { Opinion, Promise, Risk }
import ./access { Member }
import ./on_file
import ./rows { Failure, Rating }
import ./state { State }

// The caller passes `ratings`, so that one who needs them too doesn't read them twice.
pub fn of_failure(
  db: State,
  member: Member,
  number: Int,
  failure: Failure,
  ratings: [(Text, Rating)],
) -> Risk? {
  proved require ratings == on_file.rating_rows(db, member.review_id(), number)
    .map(((key, stored)) => (key.2, on_file.inside(stored)))
  claim on_file.has_risk(db, member.review_id(), number, failure, result)

  // Nobody is told that a failure has been made safer, unless one of its own safeguards has passed
  // a test against the words that they're reading.
  claim if result is some(risk) and risk.score(:proven) < risk.score(:panel) {
    any (_, stored) in on_file.safeguard_rows(db, member.review_id(), number) {
      on_file.inside(stored).last_test is some(done)
        and done.outcome is :passed
        and done.failure_revision == failure.revision
        and not on_file.inside(stored).is_withdrawn
    }
  }

  opinions = ratings.map(((_, rating)) => {
    Opinion { seriousness: rating.details.seriousness, likelihood: rating.details.likelihood }
  })

  promises = access.safeguards(db, member, number).map(((_, safeguard)) => {
    Promise { likelihood: safeguard.details.likelihood, status: safeguard.status(failure) }
  })

  prove opinions == on_file.opinions(db, member.review_id(), number)
  scoring.assess(opinions, promises)
}
