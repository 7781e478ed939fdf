// What's saved under a key, for claims to speak of. These read the tables for themselves, and share
// no code with access.stet, so a slip there can't hide in a claim.
import server/members { Members }
import server/private_rows { Private }
import ../share/codes { SafeguardId }
import ../share/duties { Duties }
import ../share/scales { Level }
import ../share/scoring { Opinion, Promise, Risk }
import ./rows {
  Acceptance, Failure, FiledFailure, Rating, Review, Safeguard, SignOffRequest, Signature, Snapshot,
}
import ./state { State }

pub spec fn failure(db: State, review_id: Text, number: Int) -> Failure? {
  inside(try db.failures.row((review_id, number)))
}

pub spec fn rating(db: State, review_id: Text, number: Int, reviewer_id: Text) -> Rating? {
  inside(try db.ratings.row((review_id, number, reviewer_id)))
}

pub spec fn safeguard(db: State, review_id: Text, id: SafeguardId) -> Safeguard? {
  inside(try db.safeguards.row((review_id, id.failure, id.number)))
}

pub spec fn failure_rows(db: State, review_id: Text) -> [((Text, Int), Private<Failure>)] {
  db.failures.entries().filter(((key, _)) => key.0 == review_id)
}

pub spec fn rating_rows(
  db: State,
  review_id: Text,
  number: Int,
) -> [((Text, Int, Text), Private<Rating>)] {
  db.ratings.entries().filter(((key, _)) => key.0 == review_id and key.1 == number)
}

pub spec fn safeguard_rows(
  db: State,
  review_id: Text,
  number: Int,
) -> [((Text, Int, Int), Private<Safeguard>)] {
  db.safeguards.entries().filter(((key, _)) => key.0 == review_id and key.1 == number)
}

pub spec fn opinions(db: State, review_id: Text, number: Int) -> [Opinion] {
  rating_rows(db, review_id, number).map(((_, stored)) => {
    details = inside(stored).details
    Opinion { seriousness: details.seriousness, likelihood: details.likelihood }
  })
}

pub spec fn promises(db: State, review_id: Text, number: Int, against: Failure) -> [Promise] {
  safeguard_rows(db, review_id, number).map(((_, stored)) => {
    Promise {
      likelihood: inside(stored).details.likelihood,
      status: inside(stored).status(against),
    }
  })
}

// `risk` comes from all of this failure's saved ratings and safeguards, and from no others.
pub spec fn has_risk(db: State, review_id: Text, number: Int, saved: Failure, risk: Risk?) -> Bool {
  opaque

  claim if result {
    (risk is none) == (rating_rows(db, review_id, number).size == 0)
  }

  panel = opinions(db, review_id, number)
  known = risk else return panel.size == 0
  scoring.follows_from(known, panel, promises(db, review_id, number, saved))
}

// How many of a failure's ratings were given for other words than today's, whoever gave them.
pub spec fn outdated_count(db: State, review_id: Text, number: Int, saved: Failure) -> Int {
  rating_rows(db, review_id, number)
    .count(((_, stored)) => inside(stored).failure_revision != saved.revision)
}

// The failure isn't retired, and has a rating for earlier wording.
pub spec fn is_open_and_outdated(db: State, review_id: Text, number: Int, saved: Failure) -> Bool {
  saved.retired_for is none and outdated_count(db, review_id, number, saved) > 0
}

pub spec fn names_all_outdated(numbers: [Int], db: State, review_id: Text) -> Bool {
  every (key, stored) in failure_rows(db, review_id) {
    if is_open_and_outdated(db, review_id, key.1, inside(stored)) { numbers.has(key.1) }
  }
}

// The opinions that were given for the failure as it's now worded.
pub spec fn current_opinions(db: State, review_id: Text, number: Int, saved: Failure) -> [Opinion] {
  rating_rows(db, review_id, number)
    .filter(((_, stored)) => inside(stored).failure_revision == saved.revision)
    .map(((_, stored)) => {
      details = inside(stored).details
      Opinion { seriousness: details.seriousness, likelihood: details.likelihood }
    })
}

// One of the failure's safeguards is verified by the pass of the engineer who has it.
pub spec fn has_own_pass(db: State, review_id: Text, number: Int, saved: Failure) -> Bool {
  any (_, stored) in safeguard_rows(db, review_id, number) {
    is_verified_by(inside(stored), saved, inside(stored).handed_to else inside(stored).author_id)
  }
}

pub spec fn is_verified_by(saved: Safeguard, against: Failure, person_id: Text) -> Bool {
  not saved.is_withdrawn
    and saved.last_test is some(done)
    and done.outcome is :passed
    and done.failure_revision == against.revision
    and done.verifier_id == person_id
}

// A likelihood is below the panel's if at least half of the panel expects worse.
pub spec fn is_below_panel(db: State, review_id: Text, number: Int, likelihood: Int) -> Bool {
  panel = opinions(db, review_id, number)
  panel.size > 0 and 2 * panel.count(opinion => opinion.likelihood > likelihood) >= panel.size
}

pub spec fn standing_acceptance(db: State, review_id: Text, number: Int) -> Acceptance? {
  latest = inside(try db.acceptances.row((review_id, number)))
  review = try db.reviews.row(review_id)
  if latest.ended is none and latest.limit_revision == review.limit_revision {
    latest
  } else {
    none
  }
}

// The failure is worded and scored as it was when it was accepted, and isn't retired.
pub spec fn is_as_accepted(db: State, review_id: Text, number: Int, accepted: Acceptance) -> Bool {
  opaque

  failure(db, review_id, number) is some(saved)
    and saved.retired_for is none
    and saved.revision == accepted.failure_revision
    and scoring.has_levels(
      opinions(db, review_id, number),
      promises(db, review_id, number, saved),
      accepted.seriousness,
      accepted.likelihood,
    )
}

// If an acceptance of the failure stands, the failure is as it was accepted.
pub spec fn acceptance_fits(db: State, review_id: Text, number: Int) -> Bool {
  opaque

  standing = standing_acceptance(db, review_id, number) else return true
  is_as_accepted(db, review_id, number, standing)
}

// This is opaque since a product slows down every proof that can see it.
pub spec fn is_over(seriousness: Level, likelihood: Level, review: Review) -> Bool {
  opaque

  seriousness * likelihood > review.details.limit
}

pub spec fn has_accepted(db: State, review_id: Text, user_id: Text) -> Bool {
  any (key, _) in db.acceptances.entries() {
    key.0 == review_id and standing_acceptance(db, review_id, key.1)?.lead.account_id == user_id
  }
}

pub spec fn open_request(db: State, review_id: Text) -> SignOffRequest? {
  latest = inside(try db.sign_offs.row(review_id))
  if latest.state is :open { latest } else { none }
}

pub spec fn may_answer(db: State, review_id: Text, user_id: Text) -> Bool {
  db.seats.row((review_id, user_id))?.duties.approver == true
    and open_request(db, review_id) is some(open)
    and open.lead.account_id != user_id
    and not has_accepted(db, review_id, user_id)
}

pub spec fn is_signature_of(
  signature: Signature,
  accounts: Members,
  user_id: Text,
  at: Moment,
) -> Bool {
  signature.account_id == user_id
    and accounts.get(user_id)?.name == signature.person.email
    and signature.at == at
}

// The snapshot has the review's settings and each of its failures, and no others.
pub spec fn is_copy(snapshot: Snapshot, db: State, review_id: Text) -> Bool {
  saved = failure_rows(db, review_id)
  db.reviews.row(review_id) == snapshot.review
    and snapshot.failures.size == saved.size
    and every i, (key, stored) in saved {
      is_filed(snapshot.failures[i], db, review_id, key.1, inside(stored))
    }
}

pub spec fn is_filed(
  filed: FiledFailure,
  db: State,
  review_id: Text,
  number: Int,
  saved: Failure,
) -> Bool {
  filed.number == number
    and filed.failure == saved
    and filed.ratings
      == rating_rows(db, review_id, number).map(((key, stored)) => (key.2, inside(stored)))
    and filed.safeguards == safeguard_rows(db, review_id, number)
      .map(((key, stored)) => (SafeguardId { failure: key.1, number: key.2 }, inside(stored)))
    and filed.acceptance == db.acceptances.row((review_id, number)).map(stored => inside(stored))
    and has_risk(db, review_id, number, saved, filed.risk)
}

// Everything that a score or a place is worked out from is the same in both.
pub spec fn have_same_risks(before: State, after: State) -> Bool {
  identical(before.failures, after.failures)
    and identical(before.ratings, after.ratings)
    and identical(before.safeguards, after.safeguards)
}

// The safeguards may differ, but not in anything that a score is worked out from.
pub spec fn have_same_scores(before: State, after: State) -> Bool {
  opaque

  identical(before.failures, after.failures)
    and identical(before.ratings, after.ratings)
    and every review_id: Text, number: Int, against: Failure {
      promises(before, review_id, number, against) == promises(after, review_id, number, against)
    }
}

pub spec fn has_lead(db: State, review_id: Text) -> Bool {
  // This lets a proof go from the seat of the lead who made a change.
  claim every key: (Text, Text) {
    if key.0 == review_id and db.seats.row(key)?.duties.lead == true { result }
  }

  any (key, seat) in db.seats.entries() { key.0 == review_id and seat.duties.lead }
}

pub spec fn are_leads_disabled(db: State, accounts: Members, review_id: Text) -> Bool {
  every (key, seat) in db.seats.entries() {
    if key.0 == review_id and seat.duties.lead { accounts.get(key.1)?.disabled == true }
  }
}

pub spec fn may_take_over(db: State, accounts: Members, review_id: Text, user_id: Text) -> Bool {
  db.seats.row((review_id, user_id)) is some(seat)
    and seat.duties != Duties {}
    and are_leads_disabled(db, accounts, review_id)
}

pub spec fn every_review_has_lead(db: State) -> Bool {
  every review_id: Text {
    if db.reviews.row(review_id) is not none { has_lead(db, review_id) }
  }
}

pub spec fn inside<T: Copy + Owned>(stored: Private<T>) -> T {
  stored.read(private_rows.read_as(stored.owner)) else never
}

// The store says which rows a walk gives, and that they're in order. So they're this very list.
pub proof fn walk_is_complete<K: Ordered + Equal + Exact, V: Exact>(
  entries: [(K, V)],
  walked: [(K, V)],
  is_wanted: fn(K) -> Bool,
) {
  require entries.strictly_sorted((a, b) => a.0 < b.0), walked.strictly_sorted((a, b) => a.0 < b.0)
  require every row in walked {
    is_wanted(row.0) and any entry in entries { entry.0 == row.0 }
  }

  require every entry in entries {
    if is_wanted(entry.0) {
      any row in walked { row.0 == entry.0 }
    }
  }

  require every row in walked {
    every entry in entries {
      if entry.0 == row.0 { identical(entry, row) }
    }
  }

  spec wanted = entries.filter(((key, _)) => is_wanted(key))
  claim identical(walked, wanted)

  same_members_sorted(walked, wanted, (a, b) => a.0 < b.0)
}
