// What an approver is shown before they answer a request.
import calls
import ../share/scoring { Risk }
import ./access { Member }
import ./account { Identity }
import ./comparison { Comparison }
import ./on_file
import ./register { FailureSummary }
import ./risks
import ./rows { Failure, Snapshot }
import ./state { State }

pub data AcceptedRisk { key number: Int, title: Text, risk: Risk, reason: Text, lead: Identity }

pub data RetiredFailure { key number: Int, title: Text, reason: Text }

// A failure that isn't retired, and has ratings for earlier wording. `current_risk` is what it
// would have without those.
pub data OutdatedFailure {
  key number: Int,
  title: Text,
  outdated_count: Int,
  rating_count: Int,
  risk: Risk,
  current_risk: Risk,
}

// `changes` are those since the last baseline, if there's been one.
pub data Briefing {
  limit: Int,
  accepted: List<AcceptedRisk>,
  outdated: List<OutdatedFailure>,
  retired: List<RetiredFailure>,
  changes: Comparison?,
}

// `listed` is the whole register.
pub fn of_review(db: State, member: Member, listed: [FailureSummary]) -> Briefing {
  // Nobody signs for an accepted risk or a retired failure that they weren't sent, with its reason.
  claim if succeeds {
    every failure in listed {
      if on_file.standing_acceptance(db, member.review_id(), failure.number) is some(saved) {
        any it in result.accepted { it.number == failure.number and it.reason == saved.reason }
      }
    }
  }

  claim if succeeds {
    every failure in listed {
      if failure.retired_for is some(reason) {
        any it in result.retired { it.number == failure.number and it.reason == reason }
      }
    }
  }

  claim if succeeds and register.is_register(listed, db, member.review_id()) {
    has_all_outdated(result.outdated, db, member.review_id())
  }

  accepted = listed.filter_map(it => {
    standing = try access.standing_acceptance(db, member, it.number)
    AcceptedRisk {
      number: it.number,
      title: it.details.title,
      risk: it.risk else panic("an accepted failure has been rated"),
      reason: standing.reason,
      lead: standing.lead.person,
    }
  })

  outdated = listed
    .filter(
      it => must_list(is_retired: it.retired_for is not none, outdated_count: it.outdated_count)
    )
    .map(it => OutdatedFailure(db, member, it))

  retired = listed.filter_map(it => {
    RetiredFailure { number: it.number, title: it.details.title, reason: try it.retired_for }
  })

  last = db.baselines.count_under(member.review_id())
  changes = if last > 0 { some(comparison.compare(db, member, last, listed)) } else { none }
  Briefing { limit: access.review(db, member).details.limit, accepted, outdated, retired, changes }
}

// Fails unless the approver's page listed each failure that a briefing has as outdated.
pub fn check_was_shown(snapshot: Snapshot, shown_outdated: [Int]) {
  shown = Set.of(shown_outdated)
  is_any_missing = snapshot.failures.any(it => {
    outdated_count = it.failure.outdated_count(it.ratings)
    must_list(is_retired: it.failure.retired_for is not none, outdated_count: outdated_count)
      and not shown.has(it.number)
  })

  if is_any_missing {
    fail calls.invalid(
      "This page didn't list every failure that has a rating for earlier wording. Reload it, and read the request again."
    )
  }
}

// Whether a briefing has a failure as outdated. Signing asks this too, since nobody could sign if
// it wanted one that the briefing had left out.
fn must_list(is_retired: Bool, outdated_count: Int) -> Bool {
  not is_retired and outdated_count > 0
}

fn OutdatedFailure.new(db: State, member: Member, summary: FailureSummary) -> OutdatedFailure {
  claim if succeeds {
    result.number == summary.number
      and on_file.failure(db, member.review_id(), summary.number) is some(saved)
      and if register.is_summary(summary, db, member.review_id(), summary.number, saved) {
        is_as_saved(result, db, member.review_id(), saved)
      }
  }

  saved = access.failure(db, member, summary.number)
  OutdatedFailure {
    number: summary.number,
    title: summary.details.title,
    outdated_count: summary.outdated_count,
    rating_count: summary.rating_count,
    risk: summary.risk else panic("a failure with a rating has a risk"),
    current_risk: risks.of_current_wording(db, member, summary.number, saved)
      else panic("while a request is open, each failure has a rating for its current wording"),
  }
}

// ## What the claims mean

// Each saved failure that's outdated and isn't retired is there, with its own counts and risks.
pub spec fn has_all_outdated(shown: [OutdatedFailure], db: State, review_id: Text) -> Bool {
  every (key, stored) in on_file.failure_rows(db, review_id) {
    if on_file.is_open_and_outdated(db, review_id, key.1, on_file.inside(stored)) {
      any it in shown {
        it.number == key.1 and is_as_saved(it, db, review_id, on_file.inside(stored))
      }
    }
  }
}

spec fn is_as_saved(shown: OutdatedFailure, db: State, review_id: Text, saved: Failure) -> Bool {
  opaque

  shown.title == saved.details.title
    and shown.outdated_count == on_file.outdated_count(db, review_id, shown.number, saved)
    and shown.rating_count == on_file.rating_rows(db, review_id, shown.number).size
    and on_file.has_risk(db, review_id, shown.number, saved, shown.risk)
    and scoring.follows_from(
      shown.current_risk,
      on_file.current_opinions(db, review_id, shown.number, saved),
      on_file.promises(db, review_id, shown.number, saved),
    )
}
