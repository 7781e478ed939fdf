// An approver's answer to a request for sign-off. In each, `seen` is the request's id.
import calls { Seen }
import server/backend { Request, Tx, User }
import server/private_rows { Private }
import ../share/codes { baseline_code }
import ../share/details { Explanation }
import ./access
import ./account { Identity }
import ./briefings
import ./history
import ./on_file
import ./rows { Baseline, Event }
import ./sign_off
import ./snapshots
import ./state { State, database }

// Those who may answer the open request, apart from any whose account is disabled.
export query signers(user: User, request: Request, review_id: Text) -> List<Identity> {
  accounts = database.members()
  database.read(request, db => {
    member = access.enter(db, user, review_id)
    open = access.open_request(db, member) else return []
    accepting = access.accepting_leads(db, member)
    able = access.team(db, member).filter(((id, seat)) => {
      access.answer_refusal(open, accepting, id, seat.duties) is none
        and not account.is_disabled(accounts, id)
    })

    able.map(((id, _)) => account.identify(db, accounts, id))
  })
}

// Returns the baseline's number. The request would have lapsed if the review had changed, so the
// rows that are copied now are those that it was made for.
//
// `shown_outdated` has the failures that the page listed for their ratings of earlier wording. A
// tab that has been open since an earlier release lists none, and doesn't send this.
export mutation sign(
  user: User,
  edit db: State,
  edit tx: Tx,
  review_id: Text,
  seen: Seen<Text>,
  shown_outdated: List<Int> = [],
) -> Int {
  spec asked = on_file.open_request(old db, review_id)
  claim succeeds
    == (on_file.may_answer(old db, review_id, user.id)
      and asked?.id == seen.value
      and on_file.names_all_outdated(shown_outdated, old db, review_id))
  claim if succeeds {
    db.snapshots.row((review_id, result)) is some(stored)
      and on_file.is_copy(on_file.inside(stored), old db, review_id)
  }

  // A baseline takes two accounts, and has no risk that its own approver accepted.
  claim if succeeds {
    db.baselines.row((review_id, result)) is some(stored)
      and on_file.is_signature_of(on_file.inside(stored).approver, tx.members, tx.user_id, tx.now)
      and on_file.inside(stored).lead.account_id != user.id
      and db.snapshots.row((review_id, result)) is some(contents)
      and every filed in on_file.inside(contents).failures {
        if filed.acceptance is some(it) and it.ending(on_file.inside(contents).review) is none {
          it.lead.account_id != user.id
        }
      }
  }

  member = access.enter(db, user, review_id)
  open = access.request_to_answer(db, member, seen)
  number = db.baselines.count_under(review_id) + 1
  baseline = Baseline { name: open.name, lead: open.lead, approver: account.signature(db, tx) }
  snapshot = snapshots.of_review(db, tx.members, member)
  briefings.check_was_shown(snapshot, shown_outdated)

  db.baselines.insert((review_id, number), Private(review_id, baseline))
  db.snapshots.insert((review_id, number), Private(review_id, snapshot))
  sign_off.close(edit db, member, open, :signed)
  event = Event { kind: :signed, summary: "signed “{open.name}” as {baseline_code(number)}" }
  history.record(edit db, edit tx, review_id, event)
  number
}

export mutation decline(
  user: User,
  edit db: State,
  edit tx: Tx,
  review_id: Text,
  seen: Seen<Text>,
  reason: Explanation,
) {
  spec asked = on_file.open_request(old db, review_id)
  claim succeeds == (on_file.may_answer(old db, review_id, user.id) and asked?.id == seen.value)

  member = access.enter(db, user, review_id)
  open = access.request_to_answer(db, member, seen)
  approver = account.signature(db, tx)
  sign_off.close(edit db, member, open, :declined(approver, reason))
  event = Event { kind: :declined, summary: "declined to sign “{open.name}”", detail: reason }
  history.record(edit db, edit tx, review_id, event)
}
