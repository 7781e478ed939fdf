// What a review's rankings are drawn from.
import server/backend { User }
import ../share/ranking { Scored }
import ./access { Member }
import ./register
import ./state { State }

// None of this includes a retired failure.
pub data Standings { scored: List<Scored>, unrated_count: Int, untested_count: Int }

export query standings(user: User, db: State, review_id: Text) -> Standings {
  standings_for(db, access.enter(db, user, review_id))
}

pub fn standings_for(db: State, member: Member) -> Standings {
  open = register.summaries(db, member).filter(failure => failure.retired_for is none)
  Standings {
    scored: open.filter_map(it => Scored {
      number: it.number,
      title: it.details.title,
      risk: try it.risk,
    }),
    unrated_count: open.count(failure => failure.risk is none),
    untested_count: open.sum(failure => failure.safeguards.count(status => status is :promised)),
  }
}
