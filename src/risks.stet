// Scores are never saved. They're worked out from the rows each time, so they can't go stale.
import ../share/scoring { Opinion, Risk }
import ./access { Member }
import ./state { State }

pub fn of_failure(db: State, member: Member, number: Int) -> Risk? {
  opinions = access.ratings(db, member, number).map(((_, rating)) => {
    Opinion { seriousness: rating.details.seriousness, likelihood: rating.details.likelihood }
  })

  scoring.assess(opinions, [])
}
