// Who may see and do what. Queries and mutations get their rows from these functions, and don't
// test the user themselves.
import calls { Seen }
import server/backend { User }
import server/members { Members }
import server/private_rows { Private, Reader }
import ../share/codes { Revisions, SafeguardId }
import ../share/duties { Duties, Duty }
import ./account
import ./on_file
import ./rows {
  Acceptance, Baseline, Failure, JoinRequest, Rating, Review, Safeguard, Seat, SignOffRequest,
  Snapshot,
}
import ./state { State }

// Someone who is on a review's team. Only `enter` makes one, and a review's private rows can't be
// read without one.
pub check Member { reader: Reader, pub readonly id: Text, pub readonly duties: Duties }

pub fn enter(db: State, user: User, review_id: Str) -> Member {
  claim succeeds == db.seats.has((review_id, user.id))
  claim if succeeds { result.reader.owner == review_id and result.id == user.id }
  claim if succeeds { db.seats.row((review_id, user.id))?.duties == result.duties }

  seat = db.seats.get((review_id, user.id))
    else fail calls.not_found("There's no such review, or you aren't on its team.")
  Member { reader: private_rows.read_as(review_id), id: user.id, duties: seat.duties }
}

pub fn Member.review_id(self) -> Text { @reader.owner }

// Returns none if the row belongs to another review.
pub fn Member.open<T: Copy + Owned>(self, stored: Private<T>) -> T? { stored.read(@reader) }

// For a row that's saved under the member's review, and so belongs to it (`State.invariants`).
// Skipping one that didn't could lower a score unnoticed.
fn Member.open_own<T: Copy + Owned>(self, stored: Private<T>) -> T {
  @open(stored) else panic("a row belongs to the review that it's saved under")
}

pub fn Member.check_duty(self, duty: Duty) {
  if not @duties.has(duty) {
    fail calls.forbidden("Only this review's {duty.name}s can do that, and you aren't one.")
  }
}

pub fn Member.check_takes_part(self) {
  if @duties.is_empty() {
    fail calls.forbidden("You're an observer here, so you can't change anything.")
  }
}

// ## Reviews and teams

// The reviews whose teams the user is on, newest first.
pub fn review_ids(db: State, user: User) -> List<Text> {
  db.seats.all_with_key(it => it.person, user.id).reversed().map(row => row.key().0)
}

pub fn review(db: State, member: Member) -> Review {
  db.reviews.get(member.review_id()) else panic("a review is saved with its first seat")
}

// A review's id can't be guessed, so whoever has it was given its link. That lets them ask to join,
// and shows them nothing.
pub fn check_link(db: State, review_id: Str) {
  if not db.reviews.has(review_id) { fail calls.not_found("That link doesn't lead to a review.") }
}

// Gives each seat with its person's id.
pub fn team(db: State, member: Member) -> List<(Text, Seat)> {
  spec saved = db.seats.entries().filter(((key, _)) => key.0 == member.review_id())
  claim result == saved.map(((key, seat)) => (key.1, seat))

  seated = db.seats.all().under(member.review_id()).to_list()
  proof on_file.walk_is_complete(db.seats.entries(), seated, key => key.0 == member.review_id())
  seated.map(((key, seat)) => (key.1, seat))
}

// Gives each request with its person's id. Only a lead sees them.
pub fn join_requests(db: State, member: Member) -> List<(Text, JoinRequest)> {
  if not member.duties.lead { return [] }
  waiting = db.join_requests.all().under(member.review_id()).to_list()
  waiting.filter_map(((key, stored)) => (key.1, try member.open(stored)))
}

pub fn seat_to_change(db: State, member: Member, person_id: Str) -> Seat {
  member.check_duty(:lead)
  db.seats.get((member.review_id(), person_id))
    else fail calls.not_found("They're no longer on the team.")
}

pub fn Member.check_not_stepping_down(self, person_id: Str) {
  if person_id == @id {
    fail calls.forbidden("A review always needs a lead, so only another lead can relieve you.")
  }
}

// Returns why the member may not make themselves a lead, or none if they may.
pub fn takeover_refusal(db: State, accounts: Members, member: Member) -> Str? {
  claim (result is none)
    == (member.duties != Duties {} and on_file.are_leads_disabled(db, accounts, member.review_id()))

  if member.duties.is_empty() {
    return "You're an observer here, so you can't take over as lead."
  }

  has_working_lead =
    team(db, member).any(((id, seat)) => seat.duties.lead and not account.is_disabled(accounts, id))
  if has_working_lead {
    return "This review has a lead whose account works, so you can't take over."
  }

  none
}

// ## Failures

pub type FailureAction = reword | retire | restore | rate | propose | accept | revoke

const retired_refusal = "This failure has been retired. A lead can restore it."

// Gives each failure with its number.
pub fn failures(db: State, member: Member) -> List<(Int, Failure)> {
  spec saved = on_file.failure_rows(db, member.review_id())
  claim result == saved.map(((key, stored)) => (key.1, on_file.inside(stored)))

  listed = db.failures.all().under(member.review_id()).to_list()
  proof on_file.walk_is_complete(db.failures.entries(), listed, key => key.0 == member.review_id())
  listed.map(((key, stored)) => (key.1, member.open_own(stored)))
}

pub fn failure(db: State, member: Member, number: Int) -> Failure {
  stored = db.failures.get((member.review_id(), number))
    else fail calls.not_found("This review has no such failure.")
  member.open(stored) else fail calls.not_found()
}

// Returns the failure if the member may do `action` to it.
pub fn failure_for(db: State, member: Member, number: Int, action: FailureAction) -> Failure {
  saved = failure(db, member, number)
  if member.failure_refusal(saved, action) is some(reason) { fail calls.forbidden(reason) }
  saved
}

// Returns why the member may not do `action`, or none if they may. Queries ask this too, so the
// page offers only what the server would allow.
pub fn Member.failure_refusal(self, saved: Failure, action: FailureAction) -> Str? {
  is_entitled = match action {
    :reword => @duties.lead or (saved.author_id == @id and not @duties.is_empty())
    :retire | :restore | :accept | :revoke => @duties.lead
    :rate => @duties.reviewer
    :propose => @duties.engineer
  }

  failure_rules(action, is_entitled, is_retired: saved.retired_for is not none)
}

// The first row that matches wins.
table failure_rules(action: FailureAction, is_entitled: Bool, is_retired: Bool) -> Str? {
  :reword             | false | _     => "Only a lead, or whoever listed this failure, can reword it."
  :retire or :restore | false | _     => "Only a lead can retire or restore a failure."
  :rate               | false | _     => "Only a reviewer can rate a failure."
  :propose            | false | _     => "Only an engineer can propose a safeguard."
  :accept or :revoke  | false | _     => "Only a lead can accept a risk, or revoke its acceptance."
  :restore            | _     | true  => none
  :restore            | _     | false => "This failure isn't retired."
  _                   | _     | true  => retired_refusal
  _                   | _     | false => none
}

// ## Ratings

// Gives each of a failure's ratings with its reviewer's id.
pub fn ratings(db: State, member: Member, number: Int) -> List<(Text, Rating)> {
  spec saved = on_file.rating_rows(db, member.review_id(), number)
  claim result == saved.map(((key, stored)) => (key.2, on_file.inside(stored)))

  given = db.ratings.all().under((member.review_id(), number)).to_list()
  proof on_file.walk_is_complete(
    db.ratings.entries(),
    given,
    key => key.0 == member.review_id() and key.1 == number,
  )
  given.map(((key, stored)) => (key.2, member.open_own(stored)))
}

pub fn own_rating(db: State, member: Member, number: Int) -> Rating? {
  member.open(try db.ratings.get((member.review_id(), number, member.id)))
}

// ## Safeguards

pub type SafeguardAction = revise | withdraw | verify | hand_over

pub fn safeguards(db: State, member: Member, number: Int) -> List<(SafeguardId, Safeguard)> {
  spec saved = on_file.safeguard_rows(db, member.review_id(), number)
  claim result == saved.map(
    ((key, stored)) => (SafeguardId { failure: key.1, number: key.2 }, on_file.inside(stored))
  )

  proposed = db.safeguards.all().under((member.review_id(), number)).to_list()
  proof on_file.walk_is_complete(
    db.safeguards.entries(),
    proposed,
    key => key.0 == member.review_id() and key.1 == number,
  )
  proposed.map(((key, stored)) => {
    (SafeguardId { failure: number, number: key.2 }, member.open_own(stored))
  })
}

// Returns the safeguard if the member may do `action` to it, and has seen it as it is.
pub fn safeguard_for(
  db: State,
  member: Member,
  id: SafeguardId,
  seen: Seen<Revisions>,
  action: SafeguardAction,
) -> Safeguard {
  claim if succeeds {
    on_file.safeguard(db, member.review_id(), id)?.revision == seen.value.safeguard
      and on_file.failure(db, member.review_id(), id.failure)?.revision == seen.value.failure
  }

  claim if succeeds {
    on_file.safeguard(db, member.review_id(), id) == result
      and on_file.failure(db, member.review_id(), id.failure) is some(against)
      and member.safeguard_refusal(against, result, action) is none
  }

  against = failure(db, member, id.failure)
  stored = db.safeguards.get(id.key(member.review_id()))
    else fail calls.not_found("This failure has no such safeguard.")
  saved = member.open(stored) else fail calls.not_found()
  if member.safeguard_refusal(against, saved, action) is some(reason) {
    fail calls.forbidden(reason)
  }

  seen.check_unchanged(Revisions { failure: against.revision, safeguard: saved.revision })
  saved
}

pub fn Member.safeguard_refusal(
  self,
  against: Failure,
  saved: Safeguard,
  action: SafeguardAction,
) -> Str? {
  spec is_holder = (saved.handed_to else saved.author_id) == @id
  claim if action is :verify {
    (result is none)
      == (@duties.verifier
        and not is_holder
        and saved.author_id != @id
        and not saved.editor_ids.has(@id)
        and not saved.is_withdrawn
        and against.retired_for is none)
  }

  claim if action is :revise | :withdraw {
    (result is none)
      == (((is_holder and @duties.engineer) or (action is :withdraw and @duties.lead))
        and not saved.is_withdrawn
        and against.retired_for is none)
  }

  claim if action is :hand_over {
    (result is none) == (@duties.lead and not saved.is_withdrawn and against.retired_for is none)
  }

  if against.retired_for is not none { return retired_refusal }
  if saved.is_withdrawn { return "This safeguard has been withdrawn." }
  is_own = saved.engineer_id() == @id
  match action {
    :verify if is_own => "You can't verify your own safeguard. Someone else has to test it."
    :verify if saved.is_written_by(@id) =>
      "You can't verify a safeguard that you proposed or edited. Someone else has to test it."
    :verify if @duties.verifier => none
    :verify => "Only a verifier can record a test."
    :revise | :withdraw if is_own and @duties.engineer => none
    :withdraw | :hand_over if @duties.lead => none
    :revise | :withdraw if is_own => "You're no longer an engineer on this review."
    :revise => "Only the engineer who has a safeguard now can edit it."
    :withdraw => "Only a lead, or the engineer who has a safeguard now, can withdraw it."
    :hand_over => "Only a lead can hand a safeguard over."
  }
}

// Fails unless the safeguard may be handed to this person.
pub fn check_successor(
  db: State,
  accounts: Members,
  member: Member,
  against: Failure,
  saved: Safeguard,
  person_id: Text,
) {
  claim succeeds
    == (db.seats.row((member.review_id(), person_id))?.duties.engineer == true
      and accounts.get(person_id)?.disabled != true
      and person_id != (saved.handed_to else saved.author_id)
      and not on_file.is_verified_by(saved, against, person_id))

  seat = db.seats.get((member.review_id(), person_id))
    else fail calls.invalid("They aren't on this review's team.")
  if person_id == saved.engineer_id() { fail calls.invalid("They already have this safeguard.") }
  if not seat.duties.engineer {
    fail calls.invalid("They aren't an engineer on this review.")
  }

  if account.is_disabled(accounts, person_id) { fail calls.invalid("Their account is disabled.") }
  if saved.is_verified_by(against, person_id) {
    fail calls.invalid(
      "They passed this safeguard's test, so they can't have it while that pass verifies it."
    )
  }
}

// ## Acceptances

// The failure's latest acceptance, whether or not it stands.
pub fn acceptance(db: State, member: Member, number: Int) -> Acceptance? {
  member.open_own(try db.acceptances.get((member.review_id(), number)))
}

// The id of the lead behind each acceptance that stands.
pub fn accepting_leads(db: State, member: Member) -> List<Text> {
  claim every id: Text {
    result.has(id) == on_file.has_accepted(db, member.review_id(), id)
  }

  current = review(db, member)
  given = db.acceptances.all().under(member.review_id()).to_list()
  proof on_file.walk_is_complete(
    db.acceptances.entries(),
    given,
    key => key.0 == member.review_id(),
  )
  prove every (key, stored) in given {
    key.0 == member.review_id()
      and db.acceptances.row(key) is some(saved)
      and identical(saved, stored)
  }

  given.filter_map(((_, stored)) => {
    latest = member.open_own(stored)
    if latest.ending(current) is none { some(latest.lead.account_id) } else { none }
  })
}

pub fn standing_acceptance(db: State, member: Member, number: Int) -> Acceptance? {
  claim result == on_file.standing_acceptance(db, member.review_id(), number)

  latest = try acceptance(db, member, number)
  if latest.ending(review(db, member)) is none { latest } else { none }
}

// ## Sign-off

// The review's latest request, whether or not it's open.
pub fn request(db: State, member: Member) -> SignOffRequest? {
  member.open_own(try db.sign_offs.get(member.review_id()))
}

pub fn open_request(db: State, member: Member) -> SignOffRequest? {
  latest = try request(db, member)
  if latest.state is :open { latest } else { none }
}

// Returns the open request if the member may sign or decline it, and `seen` is its id.
pub fn request_to_answer(db: State, member: Member, seen: Seen<Text>) -> SignOffRequest {
  spec asked = on_file.open_request(db, member.review_id())
  claim succeeds
    == (member.duties.approver
      and asked is some(open)
      and open.id == seen.value
      and open.lead.account_id != member.id
      and not on_file.has_accepted(db, member.review_id(), member.id))
  claim if succeeds { asked == result }

  member.check_duty(:approver)
  open = open_request(db, member)
    else fail calls.invalid("That request is no longer open. It has lapsed or been answered.")
  seen.check_unchanged(open.id)
  if answer_refusal(open, accepting_leads(db, member), member.id, member.duties) is some(reason) {
    fail calls.forbidden(reason)
  }

  open
}

// Returns the open request if the member may sign or decline it.
pub fn request_awaiting(db: State, member: Member) -> SignOffRequest? {
  claim if db.seats.row((member.review_id(), member.id))?.duties == member.duties {
    (result is not none) == on_file.may_answer(db, member.review_id(), member.id)
  }

  open = try open_request(db, member)
  refusal = answer_refusal(open, accepting_leads(db, member), member.id, member.duties)
  if refusal is none { open } else { none }
}

// Returns why a teammate may not answer the open request, or none if they may.
pub fn answer_refusal(
  open: SignOffRequest,
  accepting: [Text],
  person_id: Text,
  duties: Duties,
) -> Str? {
  if not duties.approver { return "Only an approver can sign or decline a request." }
  if open.lead.account_id == person_id {
    return "You made this request, so another approver has to answer it."
  }

  if accepting.has(person_id) {
    return "You accepted a risk in this review, so another approver has to answer."
  }

  none
}

// ## Baselines

const no_such_baseline = "This review has no such baseline."

// Gives each baseline with its number.
pub fn baselines(db: State, member: Member) -> List<(Int, Baseline)> {
  signed = db.baselines.all().under(member.review_id()).to_list()
  signed.map(((key, stored)) => (key.1, member.open_own(stored)))
}

pub fn baseline(db: State, member: Member, number: Int) -> Baseline {
  member.open_own(
    db.baselines.get((member.review_id(), number)) else fail calls.not_found(no_such_baseline)
  )
}

pub fn snapshot(db: State, member: Member, number: Int) -> Snapshot {
  member.open_own(
    db.snapshots.get((member.review_id(), number)) else fail calls.not_found(no_such_baseline)
  )
}
