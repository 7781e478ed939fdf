// What an approver is shown before they answer a request.
import ../share/scoring { Risk }
import ./access { Member }
import ./account { Identity }
import ./comparison { Comparison }
import ./on_file
import ./register { FailureSummary }
import ./state { State }

pub data AcceptedRisk { key number: Int, title: Text, risk: Risk, reason: Text, lead: Identity }

pub data RetiredFailure { key number: Int, title: Text, reason: Text }

// `changes` are those since the last baseline, if there's been one.
pub data Briefing {
  limit: Int,
  accepted: List<AcceptedRisk>,
  retired: List<RetiredFailure>,
  changes: Comparison?,
}

// `listed` is the whole register.
pub fn of_review(db: State, member: Member, listed: [FailureSummary]) -> Briefing {
  // Nobody signs for an accepted risk or a retired failure that they weren't sent, with its reason.
  claim if succeeds {
    every failure in listed {
      if on_file.standing_acceptance(db, member.review_id(), failure.number) is some(saved) {
        any it in result.accepted { it.number == failure.number and it.reason == saved.reason }
      }
    }
  }

  claim if succeeds {
    every failure in listed {
      if failure.retired_for is some(reason) {
        any it in result.retired { it.number == failure.number and it.reason == reason }
      }
    }
  }

  accepted = listed.filter_map(it => {
    standing = try access.standing_acceptance(db, member, it.number)
    AcceptedRisk {
      number: it.number,
      title: it.details.title,
      risk: it.risk else panic("an accepted failure has been rated"),
      reason: standing.reason,
      lead: standing.lead.person,
    }
  })

  retired = listed.filter_map(it => {
    RetiredFailure { number: it.number, title: it.details.title, reason: try it.retired_for }
  })

  last = db.baselines.count_under(member.review_id())
  changes = if last > 0 { some(comparison.compare(db, member, last, listed)) } else { none }
  Briefing { limit: access.review(db, member).details.limit, accepted, retired, changes }
}
