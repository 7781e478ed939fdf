// Asking for a review to be signed, and what stands in the way of that.
import calls
import server/backend { Tx, User }
import server/private_rows { Private }
import ../share/details { Title }
import ./access { Member }
import ./account { Identity }
import ./briefings { Briefing }
import ./history
import ./register { FailureSummary }
import ./rows { Event, RequestState, SignOffRequest }
import ./state { State }

pub type Obstacle = unrated | outdated | over_limit

pub data Blocker { key number: Int, title: Text, obstacles: List<Obstacle> }

// A review can be put up for sign-off if it has a failure that isn't retired, and no blockers.
pub data Readiness { has_failures: Bool, blockers: List<Blocker> }

pub data ShownRequest { id: Text, name: Text, lead: Identity, at: Moment, state: RequestState }

// `request` is the latest. While that's open there's a `briefing`, which comes in the same reply so
// that it can't be for another request.
pub data Gate {
  readiness: Readiness,
  request: ShownRequest?,
  briefing: Briefing?,
  may_ask: Bool,
  may_answer: Bool,
}

export query gate(user: User, db: State, review_id: Text) -> Gate {
  member = access.enter(db, user, review_id)
  request = access.request(db, member).map(it => ShownRequest {
    id: it.id,
    name: it.name,
    lead: it.lead.person,
    at: it.lead.at,
    state: it.state,
  })

  listed = register.summaries(db, member)
  is_open = request?.state == :open
  Gate {
    readiness: readiness(listed, access.review(db, member).details.limit),
    request,
    briefing: if is_open { some(briefings.of_review(db, member, listed)) } else { none },
    may_ask: member.duties.lead,
    may_answer: access.request_awaiting(db, member) is not none,
  }
}

fn readiness(listed: [FailureSummary], limit: Int) -> Readiness {
  open = listed.filter(failure => failure.retired_for is none)
  blockers = open.filter_map(failure => blocker(failure, limit))
  Readiness { has_failures: not open.is_empty(), blockers }
}

fn blocker(failure: FailureSummary, limit: Int) -> Blocker? {
  var obstacles = List<Obstacle>()
  if failure.rating_count == 0 {
    obstacles.push(:unrated)
  } else if failure.outdated_count == failure.rating_count {
    obstacles.push(:outdated)
  }

  if failure.verdict(limit) is :over { obstacles.push(:over_limit) }
  if obstacles.is_empty() { return none }
  Blocker { number: failure.number, title: failure.details.title, obstacles }
}

// This takes the place of any request that's open.
export mutation ask(user: User, edit db: State, edit tx: Tx, review_id: Text, name: Title) {
  member = access.enter(db, user, review_id)
  member.check_duty(:lead)
  limit = access.review(db, member).details.limit
  Readiness { has_failures, blockers } = readiness(register.summaries(db, member), limit)
  if not has_failures {
    fail calls.invalid("There's nothing to sign until there's a failure that isn't retired.")
  }

  if not blockers.is_empty() {
    count = blockers.size.with_noun("failure stands", "failures stand")
    fail calls.invalid("{count} in the way. The Baselines screen says why.")
  }

  request = SignOffRequest { id: tx.new_id(), name, lead: account.signature(db, tx) }
  db.sign_offs.put(review_id, Private(review_id, request))
  event = Event { kind: :asked, summary: "asked for sign-off of “{name}”" }
  history.record(edit db, edit tx, review_id, event)
}

pub fn lapse(edit db: State, member: Member) {
  if access.open_request(db, member) is some(request) { close(edit db, member, request, :lapsed) }
}

pub fn close(edit db: State, member: Member, request: SignOffRequest, state: RequestState) {
  review_id = member.review_id()
  db.sign_offs.put(review_id, Private(review_id, SignOffRequest { ..request, state }))
}
