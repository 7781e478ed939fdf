// A lead's decision to live with a failure that's over the limit.
import calls { Seen }
import server/backend { Tx, User }
import server/private_rows { Private }
import ../share/codes { Grounds, failure_code }
import ../share/details { Explanation }
import ../share/scoring
import ./access { Member }
import ./account
import ./history
import ./on_file
import ./risks
import ./rows { Acceptance, Ending, Event, Review, Signature }
import ./sign_off
import ./state { State }

export mutation accept(
  user: User,
  edit db: State,
  edit tx: Tx,
  review_id: Text,
  number: Int,
  seen: Seen<Grounds>,
  reason: Explanation,
) {
  claim on_file.have_same_risks(old db, db)

  member = access.enter(db, user, review_id)
  (id, lead) = (tx.new_id(), account.signature(db, tx))
  acceptance = draw_up(db, member, number, seen, id, lead, reason)
  save(edit db, member, number, acceptance)
  sign_off.lapse(edit db, member)
  levels = "seriousness {acceptance.seriousness}, proven likelihood {acceptance.likelihood}"
  summary = "accepted {failure_code(number)} at {levels}"
  event = Event { kind: :accepted, failure: number, summary, detail: reason }
  history.record(edit db, edit tx, review_id, event)
}

// Fails unless the member may accept the failure, and has seen it as it is.
fn draw_up(
  db: State,
  member: Member,
  number: Int,
  seen: Seen<Grounds>,
  id: Text,
  lead: Signature,
  reason: Explanation,
) -> Acceptance {
  spec review_id = member.review_id()
  claim if succeeds {
    member.duties.lead
      and on_file.standing_acceptance(db, review_id, number) is none
      and (result.lead, result.reason, result.ended) == (lead, reason, none)
      and on_file.is_as_accepted(db, review_id, number, result)
      and db.reviews.row(review_id) is some(review)
      and result.limit_revision == review.limit_revision
      and result.limit_revision == seen.value.limit_revision
      and on_file.is_over(result.seriousness, result.likelihood, review)
  }

  failure = access.failure_for(db, member, number, :accept)
  Review { details, limit_revision } = access.review(db, member)
  change_count = history.change_count(db, member, number)
  seen.check_unchanged(Grounds { change_count, limit_revision })

  risk = risks.of_failure(db, member, number, failure, access.ratings(db, member, number))
    else fail calls.invalid("Nobody has rated this failure, so there's no risk to accept yet.")
  if not risk.is_over(details.limit, :proven) {
    fail calls.invalid("This failure is within the limit, so it needs no acceptance.")
  }

  if access.standing_acceptance(db, member, number) is not none {
    fail calls.invalid("This risk has already been accepted.")
  }

  Acceptance {
    id,
    reason,
    lead,
    failure_revision: failure.revision,
    seriousness: risk.seriousness,
    likelihood: risk.proven_likelihood,
    limit_revision,
  }
}

// `seen` is the acceptance's id, so a late call can't revoke a newer one.
export mutation revoke(
  user: User,
  edit db: State,
  edit tx: Tx,
  review_id: Text,
  number: Int,
  seen: Seen<Text>,
) {
  claim on_file.have_same_risks(old db, db)
  claim if succeeds {
    on_file.standing_acceptance(old db, review_id, number)?.id == seen.value
      and on_file.standing_acceptance(db, review_id, number) is none
  }

  member = access.enter(db, user, review_id)
  _ = access.failure_for(db, member, number, :revoke)
  standing = access.standing_acceptance(db, member, number)
    else fail calls.invalid("This failure isn't accepted now, so there's nothing to revoke.")
  seen.check_unchanged(standing.id)

  save(edit db, member, number, Acceptance { ..standing, ended: :revoked })
  summary = "revoked the acceptance of {failure_code(number)}"
  sign_off.lapse(edit db, member)
  history.record(edit db, edit tx, review_id, Event { kind: :revoked, failure: number, summary })
}

// The lapse is saved, so that changing back doesn't revive the acceptance.
pub fn lapse_if_changed(edit db: State, member: Member, number: Int) {
  spec key = (member.review_id(), number)
  claim identical(db, State { ..old db, acceptances: db.acceptances })
  claim db.acceptances.differs_only_at(old db.acceptances, key)
  claim if succeeds {
    if on_file.standing_acceptance(old db, key.0, number) is some(was)
        and not on_file.is_as_accepted(old db, key.0, number, was) {
      db.acceptances.row(key) is some(stored)
        and stored.owner == key.0
        and on_file.inside(stored).ended is some(:retired | :reworded | :rescored)
        and Acceptance { ..on_file.inside(stored), ended: none } == was
    } else {
      identical(db, old db)
    }
  }

  standing = access.standing_acceptance(db, member, number) else return
  if why_it_lapses(db, member, number, standing) is some(ended) {
    save(edit db, member, number, Acceptance { ..standing, ended })
  }
}

fn why_it_lapses(db: State, member: Member, number: Int, standing: Acceptance) -> Ending? {
  claim if succeeds {
    (result is none) == on_file.is_as_accepted(db, member.review_id(), number, standing)
      and result is not some(:revoked | :limit_changed)
  }

  failure = access.failure(db, member, number)
  if failure.retired_for is not none { return :retired }
  if failure.revision != standing.failure_revision { return :reworded }
  risk = risks.of_failure(db, member, number, failure, access.ratings(db, member, number))
    else return :rescored
  proof scoring.levels_are_those_of(
    on_file.opinions(db, member.review_id(), number),
    on_file.promises(db, member.review_id(), number, failure),
    risk,
    standing.seriousness,
    standing.likelihood,
  )
  is_same =
    (risk.seriousness, risk.proven_likelihood) == (standing.seriousness, standing.likelihood)
  if is_same { none } else { :rescored }
}

// Its claims spare each proof of a rule from following the write itself.
fn save(edit db: State, member: Member, number: Int, acceptance: Acceptance) {
  spec key = (member.review_id(), number)
  claim identical(db, State { ..old db, acceptances: db.acceptances })
  claim db.acceptances.differs_only_at(old db.acceptances, key)
  claim db.acceptances.row(key) is some(stored)
    and stored.owner == key.0
    and identical(on_file.inside(stored), acceptance)

  db.acceptances.put((member.review_id(), number), Private(member.review_id(), acceptance))
}
