// What differs between a baseline and today.
import server/backend { User }
import ../share/details { FailureDetails, ReviewDetails }
import ../share/scoring { Risk }
import ../share/standing { Standing }
import ./access { Member }
import ./baselines { ShownBaseline }
import ./on_file
import ./register { FailureSummary }
import ./rows { Snapshot }
import ./state { State }

// All of a failure that's compared. It has no risk if it isn't rated. `verdict` is its standing, by
// the name that open tabs read it under.
pub data Outline { wording: FailureDetails, risk: Risk?, verdict: Standing }

// `was` is none for a failure that's new.
pub data Difference { key number: Int, was: Outline?, now: Outline }

pub data Comparison {
  baseline: ShownBaseline,
  old_settings: ReviewDetails,
  settings: ReviewDetails,
  differences: List<Difference>,
}

export query with_today(user: User, db: State, review_id: Text, number: Int) -> Comparison {
  member = access.enter(db, user, review_id)
  compare(db, member, number, register.summaries(db, member))
}

// `today` is the whole register.
pub fn compare(db: State, member: Member, number: Int, today: [FailureSummary]) -> Comparison {
  // Nobody is told that a failure is as it was signed while any level behind its scores differs.
  claim if succeeds {
    db.snapshots.row((member.review_id(), number)) is some(stored) and every now in today {
      is_as_signed(now, on_file.inside(stored))
        or any it in result.differences { it.number == now.number }
    }
  }

  snapshot = access.snapshot(db, member, number)
  (old_settings, settings) = (snapshot.review.details, access.review(db, member).details)
  signed = Map.of(baselines.summaries(snapshot), it => (it.number, outline(it, old_settings.limit)))
  Comparison {
    baseline: baselines.shown(db, member, number),
    differences: differences(signed, today, settings.limit),
    old_settings,
    settings,
  }
}

fn differences(signed: Map<Int, Outline>, today: [FailureSummary], limit: Int) -> List<Difference> {
  today
    .map(it => Difference {
      number: it.number,
      was: signed.get(it.number),
      now: outline(it, limit),
    })
    .filter(it => it.was != it.now)
}

fn outline(failure: FailureSummary, limit: Int) -> Outline {
  Outline { wording: failure.details, risk: failure.risk, verdict: failure.standing(limit) }
}

// ## What the claims mean

spec fn is_as_signed(now: FailureSummary, snapshot: Snapshot) -> Bool {
  any filed in snapshot.failures {
    (filed.number, filed.failure.details, filed.risk) == (now.number, now.details, now.risk)
  }
}
