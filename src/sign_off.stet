// Asking for a review to be signed, and what stands in the way of that.
import calls
import server/backend { Tx, User }
import server/private_rows { Private }
import ../share/details { Title }
import ../share/scoring { Risk }
import ./access { Member }
import ./account { Identity }
import ./briefings { Briefing }
import ./history
import ./on_file
import ./register { FailureSummary }
import ./rows { Event, Failure, RequestState, SignOffRequest }
import ./state { State }

pub type Obstacle = unrated | outdated | over_limit | own_pass

pub data Blocker { key number: Int, title: Text, obstacles: List<Obstacle> }

// A review can be put up for sign-off if it has a failure that isn't retired, and no blockers.
pub data Readiness { has_failures: Bool, blockers: List<Blocker> }

pub data ShownRequest { id: Text, name: Text, lead: Identity, at: Moment, state: RequestState }

// `request` is the latest. While that's open there's a `briefing`, which comes in the same reply so
// that it can't be for another request.
pub data Gate {
  readiness: Readiness,
  request: ShownRequest?,
  briefing: Briefing?,
  may_ask: Bool,
  may_answer: Bool,
}

export query gate(user: User, db: State, review_id: Text) -> Gate {
  claim if succeeds {
    (result.request?.state == :open) == (on_file.open_request(db, review_id) is not none)
  }

  // Nobody is sent an open request without each failure that has a rating for earlier wording.
  claim if succeeds and result.request?.state == :open {
    result.briefing is some(it) and briefings.has_all_outdated(it.outdated, db, review_id)
  }

  member = access.enter(db, user, review_id)
  request = access.request(db, member).map(it => ShownRequest {
    id: it.id,
    name: it.name,
    lead: it.lead.person,
    at: it.lead.at,
    state: it.state,
  })

  listed = register.summaries(db, member)
  is_open = request?.state == :open
  Gate {
    readiness: readiness(listed, access.review(db, member).details.limit),
    request,
    briefing: if is_open { some(briefings.of_review(db, member, listed)) } else { none },
    may_ask: member.duties.lead,
    may_answer: access.request_awaiting(db, member) is not none,
  }
}

fn readiness(listed: [FailureSummary], limit: Int) -> Readiness {
  claim result.has_failures == any it in listed { it.retired_for is none }
  claim result.blockers.is_empty()
    == every it in listed { it.retired_for is not none or is_clear(it, limit) }

  open = listed.filter(failure => failure.retired_for is none)
  blockers = open.filter_map(failure => blocker(failure, limit))
  Readiness { has_failures: not open.is_empty(), blockers }
}

fn blocker(failure: FailureSummary, limit: Int) -> Blocker? {
  claim if failure.retired_for is none { (result is none) == is_clear(failure, limit) }

  var obstacles = List<Obstacle>()
  if failure.rating_count == 0 {
    obstacles.push(:unrated)
  } else if failure.outdated_count == failure.rating_count {
    obstacles.push(:outdated)
  }

  if failure.standing(limit) is :over { obstacles.push(:over_limit) }
  if failure.has_own_pass { obstacles.push(:own_pass) }
  if obstacles.is_empty() { return none }
  Blocker { number: failure.number, title: failure.details.title, obstacles }
}

// This takes the place of any request that's open.
export mutation ask(user: User, edit db: State, edit tx: Tx, review_id: Text, name: Title) {
  claim succeeds
    == (old db.seats.row((review_id, user.id))?.duties.lead == true and is_ready(old db, review_id))
  claim if succeeds {
    on_file.open_request(db, review_id) is some(open)
      and open.name == name
      and on_file.is_signature_of(open.lead, tx.members, tx.user_id, tx.now)
  }

  member = access.enter(db, user, review_id)
  member.check_duty(:lead)
  check_is_ready(db, member)
  request = SignOffRequest { id: tx.new_id(), name, lead: account.signature(db, tx) }
  db.sign_offs.put(review_id, Private(review_id, request))
  event = Event { kind: :asked, summary: "asked for sign-off of “{name}”" }
  history.record(edit db, edit tx, review_id, event)
}

fn check_is_ready(db: State, member: Member) {
  claim succeeds == is_ready(db, member.review_id())

  limit = access.review(db, member).details.limit
  listed = register.summaries(db, member)
  spec saved = on_file.failure_rows(db, member.review_id())
  prove every i, (key, stored) in saved {
    is_clear(listed[i], limit)
      == may_be_signed(db, member.review_id(), key.1, on_file.inside(stored), limit)
  } by {
    clear_means_signable(listed[i], db, member.review_id(), key.1, on_file.inside(stored), limit)
  }

  Readiness { has_failures, blockers } = readiness(listed, limit)
  if not has_failures {
    fail calls.invalid("There's nothing to sign until there's a failure that isn't retired.")
  }

  if not blockers.is_empty() {
    count = blockers.size.with_noun("failure stands", "failures stand")
    fail calls.invalid("{count} in the way. The Baselines screen says why.")
  }
}

pub fn lapse(edit db: State, member: Member) {
  claim identical(db, State { ..old db, sign_offs: db.sign_offs })
  claim db.sign_offs.differs_only_at(old db.sign_offs, member.review_id())
  claim if on_file.open_request(old db, member.review_id()) is some(was) {
    db.sign_offs.row(member.review_id()) is some(stored)
      and stored.owner == member.review_id()
      and on_file.inside(stored).state is :lapsed
      and SignOffRequest { ..on_file.inside(stored), state: :open } == was
  } else {
    identical(db, old db)
  }

  if access.open_request(db, member) is some(request) { close(edit db, member, request, :lapsed) }
}

pub fn close(edit db: State, member: Member, request: SignOffRequest, state: RequestState) {
  claim identical(db, State { ..old db, sign_offs: db.sign_offs })
  claim db.sign_offs.differs_only_at(old db.sign_offs, member.review_id())
  claim db.sign_offs.row(member.review_id()) is some(stored)
    and stored.owner == member.review_id()
    and on_file.inside(stored).state == state
    and SignOffRequest { ..on_file.inside(stored), state: request.state } == request

  review_id = member.review_id()
  db.sign_offs.put(review_id, Private(review_id, SignOffRequest { ..request, state }))
}

// ## What the claims mean

spec fn is_clear(failure: FailureSummary, limit: Int) -> Bool {
  failure.rating_count != 0
    and failure.outdated_count != failure.rating_count
    and (failure.is_accepted or not (failure.risk is some(risk) and risk.score(:proven) > limit))
    and not failure.has_own_pass
}

spec fn is_ready(db: State, review_id: Text) -> Bool {
  opaque

  saved = on_file.failure_rows(db, review_id)
  db.reviews.row(review_id) is some(review)
    and (any (_, stored) in saved { on_file.inside(stored).retired_for is none })
    and every (key, stored) in saved {
      on_file.inside(stored).retired_for is not none
        or may_be_signed(db, review_id, key.1, on_file.inside(stored), review.details.limit)
    }
}

spec fn may_be_signed(db: State, review_id: Text, number: Int, saved: Failure, limit: Int) -> Bool {
  is_rated = any (_, stored) in on_file.rating_rows(db, review_id, number) {
    on_file.inside(stored).failure_revision == saved.revision
  }

  is_within = any risk: Risk {
    on_file.has_risk(db, review_id, number, saved, risk) and risk.score(:proven) <= limit
  }

  is_rated
    and (is_within or on_file.standing_acceptance(db, review_id, number) is not none)
    and not on_file.has_own_pass(db, review_id, number, saved)
}

proof fn clear_means_signable(
  summary: FailureSummary,
  db: State,
  review_id: Text,
  number: Int,
  saved: Failure,
  limit: Int,
) {
  require register.is_summary(summary, db, review_id, number, saved)
  claim is_clear(summary, limit) == may_be_signed(db, review_id, number, saved, limit)

  prove every risk: Risk {
    if on_file.has_risk(db, review_id, number, saved, risk) { summary.risk == risk }
  } by {
    if summary.risk is some(known) {
      scoring.risk_is_unique(
        on_file.opinions(db, review_id, number),
        on_file.promises(db, review_id, number, saved),
        known,
        risk,
      )
    }
  }
}
