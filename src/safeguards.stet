// Proposing, editing, withdrawing and handing over the safeguards against a failure.
import calls { Edit, Seen }
import server/backend { Tx, User }
import server/private_rows { Private }
import ../share/codes { Revisions, SafeguardId }
import ../share/details { SafeguardDetails }
import ../share/scales { Level, Scale }
import ../share/scoring
import ./access { Member }
import ./changes
import ./history { mention }
import ./on_file
import ./risks
import ./rows { Event, EventKind, Failure, Safeguard }
import ./state { State }

export mutation propose(
  user: User,
  edit db: State,
  edit tx: Tx,
  review_id: Text,
  failure: Int,
  details: SafeguardDetails,
) -> SafeguardId {
  member = access.enter(db, user, review_id)
  against = access.failure_for(db, member, failure, :propose)
  check_is_lower(db, member, failure, against, details.likelihood)
  id = SafeguardId { failure, number: db.safeguards.count_under((review_id, failure)) + 1 }
  db.safeguards.insert(
    id.key(review_id),
    Private(review_id, Safeguard { details, author_id: user.id }),
  )
  changes.record(
    edit db,
    edit tx,
    member,
    event(:proposed, id, "proposed {id.code()}", describe(details)),
  )
  id
}

// `seen` keeps an edit from cancelling a test result that its engineer hasn't read.
export mutation revise(
  user: User,
  edit db: State,
  edit tx: Tx,
  review_id: Text,
  safeguard: SafeguardId,
  seen: Seen<Revisions>,
  change: Edit<SafeguardDetails>,
) -> SafeguardDetails {
  member = access.enter(db, user, review_id)
  saved = access.safeguard_for(db, member, safeguard, seen, :revise)
  details = change.over(saved.details)
  if details == saved.details { return details }
  if details.likelihood != saved.details.likelihood {
    against = access.failure(db, member, safeguard.failure)
    check_is_lower(db, member, safeguard.failure, against, details.likelihood)
  }

  var revised = Safeguard { ..saved, details, last_test: none, revision: saved.revision + 1 }
  if not saved.is_written_by(user.id) { revised.editor_ids.push(user.id) }
  effect = if saved.last_test is none { "" } else { ", which cancelled its test result" }
  summary = "edited {safeguard.code()}{effect}"
  db.safeguards.put(safeguard.key(review_id), Private(review_id, revised))
  changes.record(edit db, edit tx, member, event(:revised, safeguard, summary, describe(details)))
  details
}

export mutation withdraw(
  user: User,
  edit db: State,
  edit tx: Tx,
  review_id: Text,
  safeguard: SafeguardId,
  seen: Seen<Revisions>,
) {
  claim if succeeds {
    db.safeguards.differs_only_at(
      old db.safeguards,
      (review_id, safeguard.failure, safeguard.number),
    )
      and on_file.safeguard(old db, review_id, safeguard) is some(was)
      and on_file.safeguard(db, review_id, safeguard)
        == Safeguard { ..was, is_withdrawn: true, revision: was.revision + 1 }
      and db.seats.row((review_id, user.id)) is some(seat)
      and (seat.duties.lead
        or (seat.duties.engineer and (was.handed_to else was.author_id) == user.id))
  }

  member = access.enter(db, user, review_id)
  saved = access.safeguard_for(db, member, safeguard, seen, :withdraw)
  withdrawn = Safeguard { ..saved, is_withdrawn: true, revision: saved.revision + 1 }
  summary = "withdrew {safeguard.code()}"
  db.safeguards.put(safeguard.key(review_id), Private(review_id, withdrawn))
  changes.record(edit db, edit tx, member, event(:withdrawn, safeguard, summary, ""))
}

// The accounts are read in this change, so it can't slip past one that has just been disabled.
export mutation hand_over(
  user: User,
  edit db: State,
  edit tx: Tx,
  review_id: Text,
  safeguard: SafeguardId,
  seen: Seen<Revisions>,
  engineer_id: Text,
) {
  member = access.enter(db, user, review_id)
  saved = access.safeguard_for(db, member, safeguard, seen, :hand_over)
  access.check_successor(db, tx.members, member, saved, engineer_id)
  handed = Safeguard { ..saved, handed_to: engineer_id, revision: saved.revision + 1 }
  (giver, taker) =
    (mention(db, tx.members, saved.engineer_id()), mention(db, tx.members, engineer_id))
  summary = "handed {safeguard.code()} over from {giver} to {taker}"
  db.safeguards.put(safeguard.key(review_id), Private(review_id, handed))
  changes.record(edit db, edit tx, member, event(:handed_over, safeguard, summary, ""))
}

fn check_is_lower(db: State, member: Member, failure: Int, against: Failure, promised: Level) {
  claim succeeds == on_file.is_below_panel(db, member.review_id(), failure, promised)

  ratings = access.ratings(db, member, failure)
  risk = risks.of_failure(db, member, failure, against, ratings) else fail calls.invalid(
    "The panel has to rate this failure first, so that there's a likelihood to lower."
  )
  proof scoring.below_the_middle(
    on_file.opinions(db, member.review_id(), failure),
    risk.panel_likelihood,
    promised,
  )
  if promised >= risk.panel_likelihood {
    panel = Scale.likelihood.named(risk.panel_likelihood)
    fail calls.invalid("A safeguard has to promise a lower likelihood than the panel's {panel}.")
  }
}

fn event(kind: EventKind, id: SafeguardId, summary: Str, detail: Str) -> Event {
  Event { kind, failure: id.failure, summary, detail }
}

fn describe(details: SafeguardDetails) -> Text {
  history.describe([
    ("Safeguard", details.title),
    ("Design", details.design),
    ("Test", details.test_plan),
    ("Expected likelihood", Scale.likelihood.named(details.likelihood)),
  ])
}
