// These tests break each rule in `State.rules` on purpose. The mutations never do, so nothing else
// would notice if a rule were weakened or removed. The helpers come first, and then the tests, in
// the order of rules.stet.
import ../share/details { FailureDetails, Outcome, RatingDetails, ReviewDetails, SafeguardDetails }
import ../share/duties { Duties }
import ./account { Identity }
import ./crew { every_duty }
import ./rows { Ending, Event, EventKind, RequestState, Signature, TestResult }

// ## Sample data

// Each person's initial is that of their duty, and Al has them all.
fn sample() -> State {
  var db = State {}
  name_review(edit db, "pump", "Infusion pump")
  seat(edit db, "lena", Duties { lead: true })
  seat(edit db, "rosa", Duties { reviewer: true })
  seat(edit db, "emil", Duties { engineer: true })
  seat(edit db, "vera", Duties { verifier: true })
  seat(edit db, "al", every_duty)
  write_entry(edit db, "1", "lena")
  put_failure(edit db, 1, leak)
  put_rating(edit db, "rosa", 4)
  put_safeguard(edit db, 1, seal("al", 2))
  put_safeguard(edit db, 2, passed_by("vera", seal("al", 2)))
  db
}

fn accepted_sample() -> State {
  var db = sample()
  put_acceptance(edit db, acceptance_by("lena"))
  db
}

// Lena has accepted the failure, and asked for sign-off.
fn asked_sample() -> State {
  var db = accepted_sample()
  put_request(edit db, request_by("lena"))
  db
}

const leak = Failure { details: FailureDetails { title: "Leak" }, author_id: "emil" }

fn seal(author_id: Str, likelihood: Int) -> Safeguard {
  Safeguard {
    details: SafeguardDetails { title: "Seal", test_plan: "Soak it", likelihood },
    author_id,
  }
}

// Al proposed this, and Emil has it.
fn handed_seal(likelihood: Int = 2, editor_ids: List<Text> = []) -> Safeguard {
  Safeguard { ..seal("al", likelihood), handed_to: "emil", editor_ids }
}

fn passed_by(verifier_id: Str, safeguard: Safeguard) -> Safeguard {
  last_test = TestResult { outcome: :passed, evidence: "Dry", verifier_id, at: Moment.epoch() }
  Safeguard { ..safeguard, last_test }
}

fn signature_of(account_id: Str) -> Signature {
  Signature { account_id, person: Identity { name: "", email: "" }, at: Moment.epoch() }
}

// The sample's failure is rated 5 × 4, and its second safeguard has been verified at 2.
fn acceptance_by(lead_id: Str) -> Acceptance {
  Acceptance {
    id: "first",
    reason: "Worth it",
    lead: signature_of(lead_id),
    failure_revision: 1,
    seriousness: 5,
    likelihood: 2,
    limit_revision: 1,
  }
}

fn request_by(lead_id: Str, state: RequestState = :open) -> SignOffRequest {
  SignOffRequest { id: "first", name: "Freeze", lead: signature_of(lead_id), state }
}

// ## Edits

fn name_review(edit db: State, id: Str, product: Str) {
  db.reviews.put(id, Review { details: ReviewDetails { product } })
}

fn set_limit(edit db: State, limit: Int, limit_revision: Int) {
  db.reviews.put("pump", Review {
    details: ReviewDetails { product: "Pump", limit },
    limit_revision,
  })
}

fn seat(edit db: State, person: Str, duties: Duties) {
  db.seats.put(("pump", person), Seat { duties })
}

fn put_failure(edit db: State, number: Int, failure: Failure) {
  db.failures.put(("pump", number), Private("pump", failure))
}

fn put_rating(edit db: State, reviewer_id: Str, likelihood: Int, failure_revision: Int = 1) {
  rating = Rating { details: RatingDetails { seriousness: 5, likelihood }, failure_revision }
  db.ratings.put(("pump", 1, reviewer_id), Private("pump", rating))
}

fn put_safeguard(edit db: State, number: Int, safeguard: Safeguard) {
  db.safeguards.put(("pump", 1, number), Private("pump", safeguard))
}

fn put_acceptance(edit db: State, acceptance: Acceptance) {
  db.acceptances.put(("pump", 1), Private("pump", acceptance))
}

fn end_acceptance(edit db: State, ended: Ending) {
  put_acceptance(edit db, Acceptance { ..acceptance_by("lena"), ended })
}

fn put_request(edit db: State, request: SignOffRequest) {
  db.sign_offs.put("pump", Private("pump", request))
}

fn put_baseline(
  edit db: State,
  number: Int,
  approver_id: Str,
  name: Str = "Freeze",
  owner: Str = "pump",
) {
  baseline = Baseline { name, lead: signature_of("lena"), approver: signature_of(approver_id) }
  db.baselines.put(("pump", number), Private(owner, baseline))
}

fn put_snapshot(edit db: State, number: Int, product: Str = "Infusion pump", owner: Str = "pump") {
  review = Review { details: ReviewDetails { product } }
  db.snapshots.put(("pump", number), Private(owner, Snapshot {
    review,
    failures: [],
    people: Map(),
  }))
}

fn sign(edit db: State, approver_id: Str, number: Int = 1) {
  put_request(edit db, request_by("lena", :signed))
  put_baseline(edit db, number, approver_id)
  put_snapshot(edit db, number)
}

fn decline(edit db: State, approver_id: Str) {
  put_request(edit db, request_by("lena", :declined(signature_of(approver_id), "No")))
}

fn write_entry(edit db: State, id: Str, author_id: Str) {
  event = Event { kind: :settings, summary: "did something" }
  db.history.put(("pump", id), Private("pump", Entry { at: Moment.epoch(), author_id, event }))
}

fn write_event(edit db: State, review_id: Str, author_id: Str, kind: EventKind, failure: Int?) {
  entry = Entry { at: Moment.epoch(), author_id, event: Event { kind, summary: "did it", failure } }
  db.history.insert((review_id, "entry {db.history.size()}"), Private(review_id, entry))
}

// ## Which rule an edit breaks

// Returns the name of the first rule that `user_id` would break by making this edit to the sample.
fn broken_by(user_id: Str, role: Int = 0, make_edit: fn(edit State)) -> Text? {
  broken_in(sample(), user_id, role, make_edit)
}

fn broken_in(before: State, user_id: Str, role: Int, make_edit: fn(edit State)) -> Text? {
  var after = copy before, tx = saved_state.fake_tx(user_id, Moment.epoch(), role)
  make_edit(edit after)
  saved_state.run_rules(before, after, edit tx)
  tx.broken_rule.map(rule => "{rule.text()}")
}

// What an entry can be about: the review itself, or one of two failures.
const subjects: List<Int?> = [none, 1, 2]

// Like `broken_by`, for an edit that comes with every entry that the history could need.
fn broken_on_record(user_id: Str, before: State = sample(), make_edit: fn(edit State)) -> Text? {
  broken_in(before, user_id, 0, db => {
    make_edit(edit db)
    for kind in EventKind.all {
      for failure in subjects { write_event(edit db, "pump", user_id, kind, failure) }
    }
  })
}

// The founder is seated beforehand, since earlier rules would refuse them any seat but a lead's.
fn broken_by_founding(user_id: Str, review_id: Str, duties: Duties) -> Text? {
  var before = sample()
  before.seats.put((review_id, user_id), Seat { duties })
  broken_in(before, user_id, 0, db => {
    name_review(edit db, review_id, "Stent")
    write_event(edit db, review_id, user_id, :settings, none)
  })
}

// The leads are Lena and Al, Olu is an observer, and the first `disabled_count` leads are disabled.
fn broken_by_takeover(user_id: Str, disabled_count: Int, make_edit: fn(edit State)) -> Text? {
  var before = sample(), tx = saved_state.fake_tx(user_id, Moment.epoch(), Role.admin.rank())
  seat(edit before, "olu", Duties {})
  for i, name in ["lena", "al"] {
    lead = members.add_account(edit tx, name, members.no_password(), database) catch _ {
      panic("taken")
    }

    seat(edit before, lead.id, Duties { lead: true })
    before.seats.remove(("pump", name))
    if i < disabled_count {
      members.disable(edit tx, lead.id, members.allowed_by_app(), database) catch _ {
        panic("missing")
      }
    }
  }

  var after = copy before
  make_edit(edit after)
  write_event(edit after, "pump", user_id, :team, none)
  saved_state.run_rules(before, after, edit tx)
  tx.broken_rule.map(rule => "{rule.text()}")
}

fn broken_by_wording(title: Str, revision: Int) -> Text? {
  worded = Failure { ..leak, details: FailureDetails { title }, revision }
  broken_on_record("lena", db => put_failure(edit db, 1, worded))
}

fn broken_by_saving(user_id: Str, number: Int, safeguard: Safeguard, revision: Int = 2) -> Text? {
  broken_on_record(user_id, db => put_safeguard(edit db, number, Safeguard {
    ..safeguard,
    revision,
  }))
}

fn broken_by_replacing(user_id: Str, was: Safeguard, now: Safeguard) -> Text? {
  var before = sample()
  put_safeguard(edit before, 1, was)
  seat(edit before, "al", Duties { ..every_duty, lead: false })
  broken_on_record(user_id, before, db => put_safeguard(edit db, 1, Safeguard {
    ..now,
    revision: 2,
  }))
}

// Expects an edit of failure `number`, or else of the review, to pass with an entry of this kind
// about it, and to break `rule` with any other entry.
fn expect_entry(
  rule: Str,
  user_id: Str,
  kind: EventKind,
  number: Int?,
  take before: State = sample(),
  make_edit: fn(edit State),
) {
  name_review(edit before, "stent", "Stent")
  before.seats.put(("stent", user_id), Seat { duties: every_duty })
  for told in EventKind.all {
    for about in subjects {
      broken = broken_in(before, user_id, 0, db => {
        make_edit(edit db)
        write_event(edit db, "pump", user_id, told, about)
        write_event(edit db, "stent", user_id, kind, number)  // Another review's doesn't count.
      })

      if told == kind and about == number { expect broken is none } else { expect broken == rule }
    }
  }
}

// ## Names and owners

test "only staff can set someone else's name" {
  rule = "only staff can set someone else's name"
  expect broken_by("ann", db => db.names.put("ann", "Ann")) is none
  expect broken_by("bo", db => db.names.put("ann", "Ann")) == rule
  expect broken_by("bo", Role.staff.rank(), db => db.names.put("ann", "Ann")) is none
}

test "a private row belongs to the review that it's saved under" {
  rule = "a private row belongs to the review that it's saved under"
  rating = Rating { details: RatingDetails { seriousness: 5, likelihood: 5 }, failure_revision: 1 }
  entry = Entry {
    at: Moment.epoch(),
    author_id: "al",
    event: Event { kind: :team, summary: "did it" },
  }

  (owner, which) = (each("pump", "stent"), each(0..7))
  broken = broken_on_record("al", db => match which {
    0 => db.join_requests.put(("pump", "al"), Private(owner, JoinRequest {
      email: "al@example.com",
    }))
    1 => db.failures.put(("pump", 2), Private(owner, Failure { ..leak, author_id: "al" }))
    2 => db.ratings.put(("pump", 1, "al"), Private(owner, rating))
    3 => db.safeguards.put(("pump", 1, 9), Private(owner, seal("al", 1)))
    4 => db.acceptances.put(("pump", 1), Private(owner, acceptance_by("al")))
    5 => db.sign_offs.put("pump", Private(owner, request_by("al")))
    else => db.history.put(("pump", "2"), Private(owner, entry))
  })

  if owner == "pump" { expect broken is none } else { expect broken == rule }
}

test "a baseline and its snapshot belong to the review that they're saved under" {
  is_snapshot = each(false, true)
  expect broken_on_record("al", asked_sample(), db => {
    sign(edit db, "al")
    if is_snapshot {
      put_snapshot(edit db, 1, owner: "stent")
    } else {
      put_baseline(edit db, 1, "al", owner: "stent")
    }
  }) == "a private row belongs to the review that it's saved under"
}

// ## Teams

const team_rule = "only a lead can choose the team, but for a takeover while every lead is disabled"

test "only a lead can change a review's settings" {
  rule = "only a lead can change a review's settings"
  expect broken_on_record("lena", db => name_review(edit db, "pump", "Pump 2")) is none
  expect broken_by(each("rosa", "mal"), db => name_review(edit db, "pump", "Pump 2")) == rule
  expect broken_by("lena", db => db.reviews.remove("pump")) == rule
}

test "only a lead can choose the team" {
  rule = team_rule
  expect broken_on_record("lena", db => seat(edit db, "mal", Duties {})) is none
  expect broken_by("mal", Role.admin.rank(), db => seat(edit db, "mal", Duties {})) == rule
  expect broken_by("emil", db => seat(edit db, "emil", every_duty)) == rule
  expect broken_by("emil", db => db.seats.remove(("pump", "vera"))) == rule
}

test "a takeover needs a duty and no working lead, and adds nothing but lead to one's own seat" {
  (lead, promoted) = (Duties { lead: true }, Duties { lead: true, reviewer: true })
  expect broken_by_takeover("rosa", 2, db => seat(edit db, "rosa", promoted)) is none
  expect broken_by_takeover("rosa", each(0, 1), db => seat(edit db, "rosa", promoted)) == team_rule
  for name in ["olu", "mal", "rosa"] {
    expect broken_by_takeover(name, 2, db => seat(edit db, name, lead)) == team_rule
  }

  expect broken_by_takeover("rosa", 2, db => seat(edit db, "rosa", every_duty)) == team_rule
  expect broken_by_takeover("emil", 2, db => seat(edit db, "rosa", promoted)) == team_rule
  expect broken_by_takeover("rosa", 2, db => {
    seat(edit db, "rosa", promoted)
    db.seats.remove(("pump", "vera"))
  }) == team_rule
}

test "a lead can't step down by themselves" {
  rule = "a lead can't step down by themselves"
  expect broken_on_record("al", db => seat(edit db, "lena", Duties {})) is none
  expect broken_by("lena", db => seat(edit db, "lena", Duties {})) == rule
  expect broken_by("lena", db => db.seats.remove(("pump", "lena"))) == rule
}

test "a review always has a lead" {
  rule = "a review always has a lead"
  expect broken_by_founding("nia", "stent", Duties {}) == rule
  expect broken_by_founding("nia", "stent", Duties { lead: true }) is none

  // A lead of "pump" isn't one of "pum".
  expect broken_by_founding("lena", "pum", Duties {}) == rule
}

// Earlier rules refuse each of these changes too, so this asks the rule itself.
test "a team that has lost its last lead is noticed" {
  before = sample()
  var after = copy before
  after.seats.remove(("pump", "al"))
  expect rules.reviews_have_leads(before, after)
  seat(edit after, "lena", Duties { ..every_duty, lead: false })
  expect not rules.reviews_have_leads(before, after)
}

test "nobody can ask to join in someone else's name" {
  rule = "nobody can ask to join in someone else's name"
  request = Private("pump", JoinRequest { email: "nia@example.com" })
  expect broken_by("nia", db => db.join_requests.put(("pump", "nia"), request)) is none
  expect broken_by("lena", db => db.join_requests.put(("pump", "nia"), request)) == rule
}

test "only a lead can answer someone's request to join" {
  rule = "only a lead can answer someone's request to join"
  var before = sample()
  before.join_requests.put(("pump", "nia"), Private("pump", JoinRequest {
    email: "nia@example.com",
  }))

  expect broken_in(before, "lena", 0, db => db.join_requests.remove(("pump", "nia"))) is none
  expect broken_in(
    before,
    each("rosa", "mal"),
    Role.admin.rank(),
    db => db.join_requests.remove(("pump", "nia")),
  ) == rule
}

// ## Failures

test "failures are changed only by those who may, and are never deleted" {
  rule = "failures are changed only by those who may, and are never deleted"
  reworded = Failure { ..leak, details: FailureDetails { title: "Drip" }, revision: 2 }
  retired = Failure { ..leak, retired_for: "Same as F7" }
  expect broken_on_record(each("emil", "lena"), db => put_failure(edit db, 1, reworded)) is none
  expect broken_on_record("lena", db => put_failure(edit db, 1, retired)) is none
  expect broken_on_record("rosa", db => put_failure(edit db, each(1, 2), reworded)) == rule
  expect broken_on_record("emil", db => put_failure(edit db, 1, retired)) == rule
  expect broken_on_record("al", db => db.failures.remove(("pump", 1))) == rule
}

test "a failure's revision goes up when it's reworded, and only then" {
  rule = "a failure's revision goes up when it's reworded, and only then"
  expect broken_by_wording("Drip", 2) is none
  expect broken_by_wording("Drip", each(0, 1)) == rule
  expect broken_by_wording("Leak", each(0, 2)) == rule
}

test "a retired failure takes no changes until it's restored" {
  rule = "a retired failure takes no changes until it's restored"
  retired = Failure { ..leak, retired_for: "Same as F7" }
  reworded = Failure { ..retired, details: FailureDetails { title: "Drip" }, revision: 2 }
  var before = sample()
  put_failure(edit before, 1, retired)
  expect broken_on_record("al", before, db => put_failure(edit db, 1, leak)) is none
  for failure in [
    copy reworded,
    Failure { ..reworded, retired_for: none },
    Failure { ..retired, retired_for: "Designed out" },
  ] {
    expect broken_on_record("al", before, db => put_failure(edit db, 1, failure)) == rule
  }

  for reviewer in ["rosa", "al"] {
    expect broken_on_record(reviewer, before, db => put_rating(edit db, reviewer, 1)) == rule
  }

  promise = Safeguard { ..seal("al", 1), revision: 2 }
  expect broken_on_record("al", before, db => put_safeguard(edit db, each(1, 9), promise)) == rule
}

// ## Ratings

test "a rating is changed only by its reviewer, and is never removed" {
  rule = "a rating is changed only by its reviewer, and is never removed"
  expect broken_on_record("rosa", db => put_rating(edit db, "rosa", 1)) is none
  expect broken_on_record("al", db => put_rating(edit db, "rosa", 1)) == rule
  expect broken_on_record("emil", db => put_rating(edit db, "emil", 1)) == rule
  expect broken_on_record(each("rosa", "al"), db => db.ratings.remove(("pump", 1, "rosa"))) == rule
}

test "a rating is of its failure as that's now worded" {
  rule = "a rating is of its failure as that's now worded"
  expect broken_on_record("al", db => put_rating(edit db, "al", 3, failure_revision: 1)) is none
  expect broken_on_record("al", db => put_rating(edit db, "al", 3, failure_revision: each(0, 2)))
    == rule
}

// ## Safeguards

const hand_over_rule =
  "only a lead hands a safeguard over, as it is, to another engineer whose account works"

test "a safeguard is its engineer's work, keeps its author, and is never deleted" {
  rule = "a safeguard is its engineer's work, keeps its author, and is never deleted"
  withdrawn = Safeguard { ..seal("al", 2), is_withdrawn: true }
  expect broken_by_saving("emil", 9, seal("emil", 1)) is none
  expect broken_by_saving("lena", 1, withdrawn) is none
  expect broken_by_saving("emil", 1, withdrawn) == rule
  expect broken_by_saving("rosa", 9, seal("rosa", 1)) == rule
  expect broken_by_saving("emil", each(1, 9), seal("al", 1)) == rule
  expect broken_by_saving(each("al", "emil"), 1, seal("emil", 2)) == rule
  expect broken_on_record("al", db => db.safeguards.remove(("pump", 1, 1))) == rule
}

test "once a safeguard is handed over, its author can't edit or withdraw it" {
  rule = "a safeguard is its engineer's work, keeps its author, and is never deleted"
  changed = each(handed_seal(1, ["emil"]), Safeguard { ..handed_seal(), is_withdrawn: true })
  expect broken_by_replacing("emil", handed_seal(), changed) is none
  expect broken_by_replacing("al", handed_seal(), changed) == rule
  expect broken_by_replacing("lena", handed_seal(), seal("emil", 2)) == rule
  expect broken_by_saving("al", 9, handed_seal()) == rule
  expect broken_by_saving("al", 9, Safeguard { ..seal("al", 2), editor_ids: ["vera"] }) == rule
}

test "only a lead hands a safeguard over, as it is, to another engineer" {
  expect broken_by_saving("lena", 1, handed_seal()) is none
  for user_id in ["emil", "vera"] {
    expect broken_by_saving(user_id, 1, handed_seal()) == hand_over_rule
  }

  expect broken_by_replacing("emil", handed_seal(), seal("al", 2)) == hand_over_rule
  for successor_id in ["al", "rosa", "mal"] {
    handed = Safeguard { ..seal("al", 2), handed_to: successor_id }
    expect broken_by_saving("lena", 1, handed) == hand_over_rule
  }

  expect broken_by_saving("al", 1, handed_seal(1)) == hand_over_rule
  expect broken_by_saving("lena", 2, passed_by("vera", handed_seal())) is none
  expect broken_by_saving("lena", 2, handed_seal()) == hand_over_rule
}

test "a safeguard isn't handed to an engineer whose account is disabled" {
  is_disabled = each(false, true)
  var before = sample(), tx = saved_state.fake_tx("lena", Moment.epoch(), Role.admin.rank())
  max = members.add_account(edit tx, "max", members.no_password(), database) catch _ {
    panic("taken")
  }

  seat(edit before, max.id, Duties { engineer: true })
  if is_disabled {
    members.disable(edit tx, max.id, members.allowed_by_app(), database) catch _ {
      panic("missing")
    }
  }

  var after = copy before
  put_safeguard(edit after, 1, Safeguard { ..seal("al", 2), handed_to: max.id, revision: 2 })
  write_event(edit after, "pump", "lena", :handed_over, 1)
  saved_state.run_rules(before, after, edit tx)
  broken = tx.broken_rule.map(rule => "{rule.text()}")
  if is_disabled { expect broken == hand_over_rule } else { expect broken is none }
}

test "a safeguard remembers everyone who has edited it" {
  rule = "a safeguard remembers everyone who has edited it"
  edited = handed_seal(2, ["max"])
  expect broken_by_replacing("emil", edited, handed_seal(1, ["max", "emil"])) is none
  expect broken_by_replacing("emil", edited, handed_seal(1, ["max"])) == rule
  expect broken_by_replacing("emil", edited, handed_seal(1, ["emil"])) == rule
  expect broken_by_replacing("lena", edited, handed_seal(2)) == rule
  expect broken_by_replacing("lena", edited, handed_seal(2, ["max", "vera"])) == rule
}

test "a test is recorded only by a verifier who neither has the safeguard nor wrote any of it" {
  rule = "a test is recorded only by a verifier who neither has the safeguard nor wrote any of it"
  expect broken_by_saving("vera", 1, passed_by("vera", seal("al", 2))) is none
  expect broken_by_saving("al", each(1, 2, 9), passed_by("al", seal("al", 2))) == rule
  expect broken_by_saving("al", each(1, 9), passed_by("vera", seal("al", 2))) == rule
  expect broken_by_saving(each("vera", "lena"), 1, passed_by("lena", seal("al", 2))) == rule
}

test "a hand-over doesn't let a safeguard's author, editors or new engineer verify it" {
  rule = "a test is recorded only by a verifier who neither has the safeguard nor wrote any of it"
  expect broken_by_replacing("vera", handed_seal(), passed_by("vera", handed_seal())) is none
  (user_id, saved) = each(
    ("al", handed_seal()),
    ("vera", handed_seal(2, ["vera"])),
    ("vera", Safeguard { ..seal("al", 2), handed_to: "vera" }),
  )
  expect broken_by_replacing(user_id, saved, passed_by(user_id, saved)) == rule
}

test "no change leaves a safeguard verified by the engineer who has it" {
  rule = "no change leaves a safeguard verified by the engineer who has it"
  (outcome, failure_revision) = (each(Outcome.passed, Outcome.failed), each(1, 0))
  last_test = TestResult {
    outcome,
    evidence: "Dry",
    verifier_id: "emil",
    at: Moment.epoch(),
    failure_revision,
  }

  (with_al, with_emil) =
    (Safeguard { ..seal("al", 2), last_test }, Safeguard { ..handed_seal(), last_test })
  broken = broken_by_replacing("lena", with_al, with_emil)
  if outcome is :passed and failure_revision == 1 {
    expect broken == rule
  } else {
    expect broken is none
  }

  // One that's already so can be put right.
  expect broken_by_replacing("lena", with_emil, with_al) is none
  expect broken_by_replacing("vera", with_emil, passed_by("vera", with_emil)) is none
}

test "a test result is for its failure as that's now worded" {
  rule = "a test result is for its failure as that's now worded"
  var before = sample()
  put_failure(edit before, 1, Failure { ..leak, revision: 2 })
  for failure_revision in [1, 2, 3] {
    last_test = TestResult {
      outcome: :passed,
      evidence: "Dry",
      verifier_id: "vera",
      at: Moment.epoch(),
      failure_revision,
    }

    tested = Safeguard { ..seal("al", 2), last_test, revision: 2 }
    broken = broken_on_record("vera", before, db => put_safeguard(edit db, 1, tested))
    if failure_revision == 2 { expect broken is none } else { expect broken == rule }
  }
}

test "editing a safeguard cancels its verification" {
  rule = "editing a safeguard cancels its verification"
  expect broken_by_saving("al", 2, seal("al", 1)) is none
  expect broken_by_saving("al", 2, passed_by("vera", seal("al", 1))) == rule
}

test "a test result goes only when its safeguard is edited or tested again" {
  rule = "a test result goes only when its safeguard is edited or tested again"
  expect broken_by_saving(each("al", "vera", "lena"), 2, seal("al", 2)) == rule
}

test "a safeguard's revision goes up with every change" {
  rule = "a safeguard's revision goes up with every change"
  (user_id, changed) = each(
    ("al", seal("al", 1)),
    ("al", Safeguard { ..seal("al", 2), is_withdrawn: true }),
    ("vera", passed_by("vera", seal("al", 2))),
  )
  expect broken_by_saving(user_id, 1, changed, revision: 2) is none
  expect broken_by_saving(user_id, 1, changed, revision: each(0, 1)) == rule
}

test "a withdrawn safeguard takes no more changes" {
  rule = "a withdrawn safeguard takes no more changes"
  var before = sample()
  put_safeguard(edit before, 1, Safeguard { ..seal("al", 2), is_withdrawn: true })
  (user_id, changed) = each(("al", seal("al", 1)), ("vera", passed_by("vera", seal("al", 2))))
  withdrawn = Safeguard { ..changed, is_withdrawn: true, revision: 2 }
  expect broken_on_record(user_id, before, db => put_safeguard(edit db, 1, withdrawn)) == rule
}

test "a safeguard promises less than the panel expects" {
  rule = "a safeguard promises less than the panel expects"
  expect broken_by_saving("al", each(1, 9), seal("al", 3)) is none
  expect broken_by_saving("al", each(1, 9), seal("al", 4)) == rule
}

test "a promise has to be below the middle of a panel, or its higher middle" {
  rule = "a safeguard promises less than the panel expects"
  panels: List<(List<Int>, Int)> = [([1, 2], 2), ([5, 1, 2], 4), ([3, 3, 3], 3), ([5], 5)]
  for (beside_rosas_4, middle) in panels {
    var before = sample()
    for i, likelihood in beside_rosas_4 { put_rating(edit before, "reviewer {i}", likelihood) }
    expect broken_on_record("al", before, db => put_safeguard(edit db, 9, seal("al", middle - 1)))
      is none
    expect broken_on_record("al", before, db => put_safeguard(edit db, 9, seal("al", middle)))
      == rule
  }
}

// ## Acceptances

test "the limit's revision goes up when the limit changes, and only then" {
  rule = "the limit's revision goes up when the limit changes, and only then"
  expect broken_on_record("lena", db => set_limit(edit db, 10, 2)) is none
  expect broken_on_record("lena", db => set_limit(edit db, 10, each(0, 1))) == rule
  expect broken_on_record("lena", db => set_limit(edit db, 9, each(0, 2))) == rule
}

test "a risk over the limit is accepted by a lead in their own name, while no acceptance stands" {
  rule = "a risk over the limit is accepted by a lead in their own name, while no acceptance stands"
  own = acceptance_by("lena")
  expect broken_on_record("lena", db => put_acceptance(edit db, own)) is none
  expect broken_on_record("al", db => put_acceptance(edit db, own)) == rule
  expect broken_on_record("rosa", db => put_acceptance(edit db, acceptance_by("rosa"))) == rule
  expect broken_on_record(
    "al",
    accepted_sample(),
    db => put_acceptance(edit db, acceptance_by("al")),
  ) == rule
  for wrong in [
    Acceptance { ..own, limit_revision: 2 },
    Acceptance { ..own, lead: Signature { ..own.lead, at: Moment.epoch() + 1ms } },
  ] {
    expect broken_on_record("lena", db => put_acceptance(edit db, wrong)) == rule
  }

  var lenient = sample()
  set_limit(edit lenient, 10, 1)
  expect broken_on_record("lena", lenient, db => put_acceptance(edit db, own)) == rule
}

test "an acceptance is never edited or deleted, ends once, and is revoked only by a lead" {
  rule = "an acceptance is never edited or deleted, ends once, and is revoked only by a lead"
  var before = accepted_sample()
  edited = Acceptance { ..acceptance_by("lena"), reason: "Cheaper", ended: :revoked }
  expect broken_on_record("al", before, db => end_acceptance(edit db, :revoked)) is none
  expect broken_on_record("rosa", before, db => end_acceptance(edit db, :revoked)) == rule
  expect broken_on_record("lena", before, db => put_acceptance(edit db, edited)) == rule
  expect broken_on_record("lena", before, db => db.acceptances.remove(("pump", 1))) == rule
  end_acceptance(edit before, :rescored)
  expect broken_on_record("lena", before, db => end_acceptance(edit db, :revoked)) == rule
}

test "an acceptance stands only while its failure is worded and scored as it was" {
  rule = "an acceptance stands only while its failure is worded and scored as it was"
  expect broken_on_record("rosa", accepted_sample(), db => put_rating(edit db, "rosa", 5)) is none
  mistaken = Acceptance { ..acceptance_by("lena"), seriousness: 4, likelihood: 3 }
  expect broken_on_record("lena", db => put_acceptance(edit db, mistaken)) == rule

  (which, is_ended) = (each(0..4), each(false, true))
  broken = broken_on_record(if which == 0 { "rosa" } else { "al" }, accepted_sample(), db => {
    match which {
      0 => put_rating(edit db, "rosa", 1)
      1 => put_safeguard(edit db, 2, Safeguard { ..seal("al", 1), revision: 2 })
      2 => put_failure(edit db, 1, Failure { ..leak, retired_for: "Same as F7" })
      else => put_failure(edit db, 1, Failure {
        ..leak,
        details: FailureDetails { title: "Drip" },
        revision: 2,
      })
    }

    if is_ended { end_acceptance(edit db, :rescored) }
  })

  if is_ended { expect broken is none } else { expect broken == rule }
}

// ## Sign-off

test "only a lead asks for sign-off, in their own name" {
  rule = "only a lead asks for sign-off, in their own name"
  expect broken_on_record("lena", db => put_request(edit db, request_by("lena"))) is none
  expect broken_on_record("al", db => put_request(edit db, request_by("lena"))) == rule
  expect broken_on_record("rosa", db => put_request(edit db, request_by("rosa"))) == rule
}

test "a request for sign-off is never edited or deleted, and closes once" {
  rule = "a request for sign-off is never edited or deleted, and closes once"
  lapsed = request_by("lena", :lapsed)
  renamed = SignOffRequest { ..lapsed, name: "Thaw" }
  expect broken_on_record("rosa", asked_sample(), db => put_request(edit db, lapsed)) is none
  expect broken_on_record("lena", asked_sample(), db => put_request(edit db, renamed)) == rule
  expect broken_on_record("lena", asked_sample(), db => db.sign_offs.remove("pump")) == rule
  expect broken_on_record("lena", db => put_request(edit db, lapsed)) == rule
}

test "a request for sign-off is open only until its review changes" {
  rule = "a request for sign-off is open only until its review changes"
  expect broken_on_record("al", asked_sample(), db => seat(edit db, "nia", every_duty)) is none
  (which, is_closed) = (each(0..5), each(false, true))
  broken = broken_on_record("al", asked_sample(), db => {
    match which {
      0 => name_review(edit db, "pump", "Pump 2")
      1 => put_failure(edit db, 2, Failure { ..leak, author_id: "al" })
      2 => put_rating(edit db, "al", 4)
      3 => put_safeguard(edit db, 9, seal("al", 1))
      else => end_acceptance(edit db, :revoked)
    }

    if is_closed { put_request(edit db, request_by("lena", :lapsed)) }
  })

  if is_closed { expect broken is none } else { expect broken == rule }
}

test "a request is answered only by an approver who neither made it nor accepted a risk in it" {
  rule = "a request is answered only by an approver who neither made it nor accepted a risk in it"
  var before = asked_sample()
  for name in ["lena", "quinn"] { seat(edit before, name, every_duty) }
  put_acceptance(edit before, acceptance_by("al"))
  (name, is_signing) = (each("quinn", "lena", "al", "vera"), each(false, true))
  broken = broken_on_record(name, before, db => {
    if is_signing { sign(edit db, name) } else { decline(edit db, name) }
  })

  if name == "quinn" { expect broken is none } else { expect broken == rule }
  expect broken_on_record("quinn", before, db => decline(edit db, "al")) == rule
}

test "a signed baseline never changes" {
  rule = "a signed baseline never changes"
  var before = asked_sample()
  sign(edit before, "al")
  which = each(0..4)
  expect broken_on_record("al", before, db => match which {
    0 => put_baseline(edit db, 1, "al", name: "Thaw")
    1 => put_snapshot(edit db, 1, product: "Pump 2")
    2 => db.baselines.remove(("pump", 1))
    else => db.snapshots.remove(("pump", 1))
  }) == rule
}

test "a baseline is made only by signing the open request, and takes the next number" {
  rule = "a baseline is made only by signing the open request, and takes the next number"
  expect broken_on_record("al", asked_sample(), db => sign(edit db, "al", number: 2)) == rule
  which = each(0..5)
  expect broken_on_record("al", asked_sample(), db => {
    sign(edit db, "al")
    match which {
      0 => put_baseline(edit db, 1, "al", name: "Thaw")
      1 => put_baseline(edit db, 1, "vera")
      2 => put_request(edit db, request_by("lena"))
      3 => db.snapshots.remove(("pump", 1))
      else => put_snapshot(edit db, 2)
    }
  }) == rule
}

// ## The history

test "the history is only added to, by a team member in their own name" {
  rule = "the history is only added to, by a team member in their own name"
  expect broken_by("rosa", db => write_entry(edit db, "2", "rosa")) is none
  expect broken_by("rosa", db => write_entry(edit db, "2", "emil")) == rule
  expect broken_by("mal", db => write_entry(edit db, "2", "mal")) == rule
  expect broken_by("al", db => write_entry(edit db, "1", "al")) == rule
  expect broken_by("lena", db => db.history.remove(("pump", "1"))) == rule
}

test "an entry has the time of its change" {
  rule = "an entry has the time of its change"
  event = Event { kind: :team, summary: "did it" }
  entry = Private("pump", Entry { at: Moment.epoch() + each(-1ms, 1ms), author_id: "al", event })
  expect broken_by("al", db => db.history.put(("pump", "2"), entry)) == rule
}

test "each change to the risks is in the history" {
  rule = "each change to the risks is in the history"
  expect broken_by("emil", db => put_failure(edit db, 2, leak)) == rule
  edited = Safeguard { ..seal("al", 1), revision: 2 }
  expect broken_by("al", db => put_safeguard(edit db, 1, edited)) == rule
  expect broken_by("rosa", db => put_rating(edit db, "rosa", 1)) == rule
}

test "a safeguard whose revision alone goes up needs an entry, which no other rule asks for" {
  raised = Safeguard { ..seal("al", 2), revision: 2 }
  expect broken_by("al", db => put_safeguard(edit db, 1, raised))
    == "each change to the risks is in the history"
  expect broken_by("al", db => {
    put_safeguard(edit db, 1, raised)
    write_entry(edit db, "2", "al")
  }) is none
}

test "the history says when the team or the settings were changed" {
  rule = "the history says when the team or the settings were changed"
  expect_entry(rule, "lena", :settings, none, db => name_review(edit db, "pump", "Pump 2"))
  expect_entry(rule, "lena", :team, none, db => seat(edit db, "nia", Duties {}))
  expect_entry(rule, "lena", :team, none, db => seat(edit db, "emil", every_duty))
  expect_entry(rule, "lena", :team, none, db => db.seats.remove(("pump", "vera")))
}

test "the history says what was done to which failure" {
  rule = "the history says what was done to which failure"
  reworded = Failure { ..leak, details: FailureDetails { title: "Drip" }, revision: 2 }
  retired = Failure { ..leak, retired_for: "Same as F7" }
  expect_entry(rule, "emil", :listed, 2, db => put_failure(edit db, 2, leak))
  expect_entry(rule, "emil", :reworded, 1, db => put_failure(edit db, 1, reworded))
  expect_entry(rule, "lena", :retired, 1, db => put_failure(edit db, 1, retired))

  var before = sample()
  put_failure(edit before, 1, retired)
  expect_entry(rule, "lena", :restored, 1, before, db => put_failure(edit db, 1, leak))
}

test "the history says which failure was rated" {
  rule = "the history says which failure was rated"
  reviewer = each("rosa", "al")
  expect_entry(rule, reviewer, :rated, 1, db => put_rating(edit db, reviewer, 3))
}

test "the history says what was done to which failure's safeguard" {
  rule = "the history says what was done to which failure's safeguard"
  failed_test = TestResult {
    outcome: :failed,
    evidence: "Wet",
    verifier_id: "vera",
    at: Moment.epoch(),
  }

  (user_id, kind, number, changed) = each(
    ("al", EventKind.proposed, 9, seal("al", 1)),
    ("al", EventKind.revised, 2, seal("al", 1)),
    ("al", EventKind.withdrawn, 1, Safeguard { ..seal("al", 2), is_withdrawn: true }),
    ("vera", EventKind.passed, 1, passed_by("vera", seal("al", 2))),
    ("vera", EventKind.failed, 2, Safeguard { ..seal("al", 2), last_test: failed_test }),
  )
  expect_entry(rule, user_id, kind, 1, db => put_safeguard(edit db, number, Safeguard {
    ..changed,
    revision: 2,
  }))
}

test "the history says which failure's safeguard was handed over" {
  rule = "the history says which failure's safeguard was handed over"
  handed = Safeguard { ..handed_seal(), revision: 2 }
  expect_entry(rule, "lena", :handed_over, 1, db => put_safeguard(edit db, 1, handed))
}

test "the history says which risk was accepted, or had that revoked" {
  rule = "the history says which risk was accepted, or had that revoked"
  expect_entry(rule, "lena", :accepted, 1, db => put_acceptance(edit db, acceptance_by("lena")))
  expect_entry(
    rule,
    "lena",
    :revoked,
    1,
    accepted_sample(),
    db => end_acceptance(edit db, :revoked),
  )
}

test "the history says when sign-off was asked for, declined or given" {
  rule = "the history says when sign-off was asked for, declined or given"
  expect_entry(rule, "lena", :asked, none, db => put_request(edit db, request_by("lena")))
  expect_entry(rule, "al", :signed, none, asked_sample(), db => sign(edit db, "al"))
  expect_entry(rule, "al", :declined, none, asked_sample(), db => decline(edit db, "al"))
}
