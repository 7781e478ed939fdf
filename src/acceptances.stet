// A lead's decision to live with a failure that's over the limit.
import calls { Seen }
import server/backend { Tx, User }
import server/private_rows { Private }
import ../share/codes { Grounds, failure_code }
import ../share/details { Explanation }
import ./access { Member }
import ./account
import ./changes
import ./history
import ./risks
import ./rows { Acceptance, Ending, Event }
import ./state { State }

export mutation accept(
  user: User,
  edit db: State,
  edit tx: Tx,
  review_id: Text,
  number: Int,
  seen: Seen<Grounds>,
  reason: Explanation,
) {
  member = access.enter(db, user, review_id)
  failure = access.failure_for(db, member, number, :accept)
  review = access.review(db, member)
  change_count = history.change_count(db, member, number)
  seen.check_unchanged(Grounds { change_count, limit_revision: review.limit_revision })

  risk = risks.of_failure(db, member, number, failure, access.ratings(db, member, number))
    else fail calls.invalid("Nobody has rated this failure, so there's no risk to accept yet.")
  if not risk.is_over(review.details.limit, :proven) {
    fail calls.invalid("This failure is within the limit, so it needs no acceptance.")
  }

  if access.standing_acceptance(db, member, number) is not none {
    fail calls.invalid("This risk has already been accepted.")
  }

  acceptance = Acceptance {
    id: tx.new_id(),
    reason,
    lead: account.signature(db, tx),
    failure_revision: failure.revision,
    seriousness: risk.seriousness,
    likelihood: risk.proven_likelihood,
    limit_revision: review.limit_revision,
  }

  db.acceptances.put((review_id, number), Private(review_id, acceptance))
  summary = "accepted {failure_code(number)} at a proven score of {risk.score(:proven)}"
  event = Event { kind: :accepted, failure: number, summary, detail: reason }
  changes.record(edit db, edit tx, member, event)
}

// `seen` is the acceptance's id, so a late call can't revoke a newer one.
export mutation revoke(
  user: User,
  edit db: State,
  edit tx: Tx,
  review_id: Text,
  number: Int,
  seen: Seen<Text>,
) {
  member = access.enter(db, user, review_id)
  _ = access.failure_for(db, member, number, :revoke)
  standing = access.standing_acceptance(db, member, number)
    else fail calls.invalid("This failure isn't accepted now, so there's nothing to revoke.")
  seen.check_unchanged(standing.id)

  end(edit db, member, number, standing, :revoked)
  summary = "revoked the acceptance of {failure_code(number)}"
  changes.record(edit db, edit tx, member, Event { kind: :revoked, failure: number, summary })
}

// The lapse is saved, so that changing back doesn't revive the acceptance.
pub fn lapse_if_outdated(edit db: State, member: Member, number: Int) {
  standing = access.standing_acceptance(db, member, number) else return
  failure = access.failure(db, member, number)
  risk = risks.of_failure(db, member, number, failure, access.ratings(db, member, number))
  if failure.retired_for is not none {
    end(edit db, member, number, standing, :retired)
  } else if failure.revision != standing.failure_revision {
    end(edit db, member, number, standing, :reworded)
  } else if risk?.seriousness != standing.seriousness
      or risk?.proven_likelihood != standing.likelihood {
    end(edit db, member, number, standing, :rescored)
  }
}

fn end(edit db: State, member: Member, number: Int, standing: Acceptance, ended: Ending) {
  review_id = member.review_id()
  db.acceptances.put((review_id, number), Private(review_id, Acceptance { ..standing, ended }))
}
