// Proposing, editing, withdrawing and handing over the safeguards against a failure.
import calls { Edit, Seen }
import server/backend { Tx, User }
import server/members { Members }
import server/private_rows { Private }
import ../share/codes { Revisions, SafeguardId }
import ../share/details { SafeguardDetails }
import ../share/scales { Level, Scale }
import ../share/scoring
import ./access { Member }
import ./changes
import ./history { mention }
import ./on_file
import ./risks
import ./rows { Event, EventKind, Failure, Safeguard }
import ./state { State }

export mutation propose(
  user: User,
  edit db: State,
  edit tx: Tx,
  review_id: Text,
  failure: Int,
  details: SafeguardDetails,
) -> SafeguardId {
  member = access.enter(db, user, review_id)
  against = access.failure_for(db, member, failure, :propose)
  check_is_lower(db, member, failure, against, details.likelihood)
  id = SafeguardId { failure, number: db.safeguards.count_under((review_id, failure)) + 1 }
  db.safeguards.insert(
    id.key(review_id),
    Private(review_id, Safeguard { details, author_id: user.id }),
  )
  changes.record(
    edit db,
    edit tx,
    member,
    event(:proposed, id, "proposed {id.code()}", describe(details)),
  )
  id
}

// `seen` keeps an edit from cancelling a test result that its engineer hasn't read.
export mutation revise(
  user: User,
  edit db: State,
  edit tx: Tx,
  review_id: Text,
  safeguard: SafeguardId,
  seen: Seen<Revisions>,
  change: Edit<SafeguardDetails>,
) -> SafeguardDetails {
  member = access.enter(db, user, review_id)
  saved = access.safeguard_for(db, member, safeguard, seen, :revise)
  details = change.over(saved.details)
  if details == saved.details { return details }
  if details.likelihood != saved.details.likelihood {
    against = access.failure(db, member, safeguard.failure)
    check_is_lower(db, member, safeguard.failure, against, details.likelihood)
  }

  editor_ids = if saved.is_written_by(user.id) {
    saved.editor_ids
  } else {
    saved.editor_ids + [user.id]
  }

  revised = Safeguard {
    ..saved,
    details,
    last_test: none,
    editor_ids,
    revision: saved.revision + 1,
  }

  effect = if saved.last_test is none { "" } else { ", which cancelled its test result" }
  summary = "edited {safeguard.code()}{effect}"
  db.safeguards.put(safeguard.key(review_id), Private(review_id, revised))
  changes.record(edit db, edit tx, member, event(:revised, safeguard, summary, describe(details)))
  details
}

export mutation withdraw(
  user: User,
  edit db: State,
  edit tx: Tx,
  review_id: Text,
  safeguard: SafeguardId,
  seen: Seen<Revisions>,
) {
  claim if succeeds {
    db.safeguards.differs_only_at(
      old db.safeguards,
      (review_id, safeguard.failure, safeguard.number),
    )
      and on_file.safeguard(old db, review_id, safeguard) is some(was)
      and on_file.safeguard(db, review_id, safeguard)
        == Safeguard { ..was, is_withdrawn: true, revision: was.revision + 1 }
      and db.seats.row((review_id, user.id)) is some(seat)
      and (seat.duties.lead
        or (seat.duties.engineer and (was.handed_to else was.author_id) == user.id))
  }

  member = access.enter(db, user, review_id)
  saved = access.safeguard_for(db, member, safeguard, seen, :withdraw)
  withdrawn = Safeguard { ..saved, is_withdrawn: true, revision: saved.revision + 1 }
  summary = "withdrew {safeguard.code()}"
  db.safeguards.put(safeguard.key(review_id), Private(review_id, withdrawn))
  changes.record(edit db, edit tx, member, event(:withdrawn, safeguard, summary, ""))
}

// The accounts are read in this change, so it can't slip past one that has just been disabled.
export mutation hand_over(
  user: User,
  edit db: State,
  edit tx: Tx,
  review_id: Text,
  safeguard: SafeguardId,
  seen: Seen<Revisions>,
  engineer_id: Text,
) {
  claim if succeeds {
    is_handed_over(old db, db, review_id, safeguard, seen.value, engineer_id)
  }

  claim if succeeds { on_file.have_same_scores(old db, db) }

  // No acceptance ends, given that none should have lapsed already, which `State.rules` sees to.
  claim if succeeds and on_file.acceptance_fits(old db, review_id, safeguard.failure) {
    identical(db.acceptances, old db.acceptances) and identical(db.reviews, old db.reviews)
  }

  member = access.enter(db, user, review_id)
  saved = access.safeguard_for(db, member, safeguard, seen, :hand_over)
  against = access.failure(db, member, safeguard.failure)
  access.check_successor(db, tx.members, member, against, saved, engineer_id)
  handed = Safeguard { ..saved, handed_to: engineer_id, revision: saved.revision + 1 }
  told = hand_over_event(db, tx.members, safeguard, saved.engineer_id(), engineer_id)
  db.safeguards.put(safeguard.key(review_id), Private(review_id, handed))
  changes.record(edit db, edit tx, member, told)
}

// Its claim spares each proof of a rule from following the words.
fn hand_over_event(
  db: State,
  accounts: Members,
  id: SafeguardId,
  giver_id: Str,
  taker_id: Str,
) -> Event {
  claim result.kind is :handed_over and result.failure == id.failure

  (giver, taker) = (mention(db, accounts, giver_id), mention(db, accounts, taker_id))
  event(:handed_over, id, "handed {id.code()} over from {giver} to {taker}", "")
}

fn check_is_lower(db: State, member: Member, failure: Int, against: Failure, promised: Level) {
  claim succeeds == on_file.is_below_panel(db, member.review_id(), failure, promised)

  ratings = access.ratings(db, member, failure)
  risk = risks.of_failure(db, member, failure, against, ratings) else fail calls.invalid(
    "The panel has to rate this failure first, so that there's a likelihood to lower."
  )
  proof scoring.below_the_middle(
    on_file.opinions(db, member.review_id(), failure),
    risk.panel_likelihood,
    promised,
  )
  if promised >= risk.panel_likelihood {
    panel = Scale.likelihood.named(risk.panel_likelihood)
    fail calls.invalid("A safeguard has to promise a lower likelihood than the panel's {panel}.")
  }
}

fn event(kind: EventKind, id: SafeguardId, summary: Str, detail: Str) -> Event {
  Event { kind, failure: id.failure, summary, detail }
}

fn describe(details: SafeguardDetails) -> Text {
  history.describe([
    ("Safeguard", details.title),
    ("Design", details.design),
    ("Test", details.test_plan),
    ("Expected likelihood", Scale.likelihood.named(details.likelihood)),
  ])
}

// ## What the claims mean

// The safeguard was as it had been seen, and only its engineer and its revision have changed.
spec fn is_handed_over(
  before: State,
  after: State,
  review_id: Text,
  id: SafeguardId,
  seen: Revisions,
  engineer_id: Text,
) -> Bool {
  opaque

  after.safeguards.differs_only_at(before.safeguards, (review_id, id.failure, id.number))
    and on_file.safeguard(before, review_id, id) is some(was)
    and on_file.safeguard(after, review_id, id)
      == Safeguard { ..was, handed_to: engineer_id, revision: was.revision + 1 }
    and was.revision == seen.safeguard
    and on_file.failure(before, review_id, id.failure)?.revision == seen.failure
}
