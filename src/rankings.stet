// What a review's rankings are drawn from.
import server/backend { User }
import ../share/ranking { Scored }
import ./access { Member }
import ./on_file
import ./register { FailureSummary }
import ./state { State }

// None of this includes a retired failure.
pub data Rankings { scored: List<Scored>, unrated_count: Int, untested_count: Int }

// Open tabs call this by its name, which has nothing to do with a failure's Standing.
export query standings(user: User, db: State, review_id: Text) -> Rankings {
  claim succeeds == db.seats.has((review_id, user.id))
  claim if succeeds { are_open_risks(result.scored, db, review_id) }

  of_review(db, access.enter(db, user, review_id))
}

pub fn of_review(db: State, member: Member) -> Rankings {
  claim are_open_risks(result.scored, db, member.review_id())

  listed = register.summaries(db, member)
  prove listed.strictly_sorted((a, b) => a.number < b.number)
  prove every summary in listed {
    on_file.failure(db, member.review_id(), summary.number) is some(saved)
      and register.is_summary(summary, db, member.review_id(), summary.number, saved)
  }

  open = listed.filter(failure => failure.retired_for is none)
  prove open.strictly_sorted((a, b) => a.number < b.number)
  Rankings(open)
}

// `open` has no retired failure.
pub fn Rankings.new(open: [FailureSummary]) -> Rankings {
  Rankings {
    scored: with_scores(open),
    unrated_count: open.count(failure => failure.risk is none),
    untested_count: open.sum(failure => failure.safeguards.count(status => status is :promised)),
  }
}

fn with_scores(failures: [FailureSummary]) -> List<Scored> {
  claim every shown in result {
    any failure in failures {
      (failure.number, failure.details.title, failure.risk)
          == (shown.number, shown.title, some(shown.risk))
        and shown.is_outdated == (failure.outdated_count > 0)
        and shown.is_accepted == failure.is_accepted
    }
  }

  claim every failure in failures {
    failure.risk is none or any shown in result { shown.number == failure.number }
  }

  claim if failures.strictly_sorted((a, b) => a.number < b.number) {
    result.strictly_sorted((a, b) => a.number < b.number)
  }

  failures.filter_map(it => Scored {
    number: it.number,
    title: it.details.title,
    risk: try it.risk,
    is_outdated: it.outdated_count > 0,
    is_accepted: it.is_accepted,
  })
}

// ## What the claims mean

// `scored` has each failure that's rated and isn't retired, once, with its risk and its marks, and
// no others.
spec fn are_open_risks(scored: [Scored], db: State, review_id: Text) -> Bool {
  are_real = every shown in scored {
    on_file.failure(db, review_id, shown.number) is some(saved)
      and saved.retired_for is none
      and saved.details.title == shown.title
      and on_file.has_risk(db, review_id, shown.number, saved, shown.risk)
      and shown.is_outdated == (on_file.outdated_count(db, review_id, shown.number, saved) > 0)
      and shown.is_accepted
        == (on_file.standing_acceptance(db, review_id, shown.number) is not none)
  }

  none_is_missing = every (key, stored) in on_file.failure_rows(db, review_id) {
    if on_file.inside(stored).retired_for is none
        and on_file.rating_rows(db, review_id, key.1).size > 0 {
      any shown in scored { shown.number == key.1 }
    }
  }

  are_real and none_is_missing and scored.strictly_sorted((a, b) => a.number < b.number)
}
