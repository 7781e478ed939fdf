// Scores are never saved. They're worked out from the rows each time, so they can't go stale.
import ../share/scoring { Opinion, Promise, Risk }
import ./access { Member }
import ./state { State }

pub fn of_failure(db: State, member: Member, number: Int) -> Risk? {
  opinions = access.ratings(db, member, number).map(((_, rating)) => {
    Opinion { seriousness: rating.details.seriousness, likelihood: rating.details.likelihood }
  })

  promises = access.safeguards(db, member, number).map(((_, safeguard)) => {
    Promise { likelihood: safeguard.details.likelihood, status: safeguard.status() }
  })

  scoring.assess(opinions, promises)
}
