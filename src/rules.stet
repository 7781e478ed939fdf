// The tests that `State.rules` puts each change through. Each compares the data before and after a
// change that `user_id` made. They share no code with access.stet, so a slip there can't hide here.
import server/members { Members }
import server/private_rows { Private }
import ../share/duties { Duties }
import ../share/scoring { Opinion, Promise }
import ./state { State }
import ./on_file
import ./rows { Acceptance, EventKind, Failure, Review, Safeguard, Seat, SignOffRequest, Signature }

fn duties_of(db: State, review_id: Str, user_id: Str) -> Duties {
  db.seats.get((review_id, user_id))?.duties else Duties {}
}

fn inside<T: Copy + Owned>(stored: Private<T>) -> T {
  stored.read(private_rows.read_as(stored.owner)) else never
}

fn is_signed_by(signature: Signature, user_id: Str, at: Moment) -> Bool {
  signature.account_id == user_id and signature.at == at
}

// A row with any other owner couldn't be read by its own team, and could be by another.
pub fn reviews_own_their_rows(before: State, after: State) -> Bool {
  after.join_requests.all_changes(before.join_requests, (key, _, now) => is_owned(now, key.0))
    and after.failures.all_changes(before.failures, (key, _, now) => is_owned(now, key.0))
    and after.ratings.all_changes(before.ratings, (key, _, now) => is_owned(now, key.0))
    and after.safeguards.all_changes(before.safeguards, (key, _, now) => is_owned(now, key.0))
    and after.acceptances.all_changes(before.acceptances, (key, _, now) => is_owned(now, key.0))
    and after.sign_offs.all_changes(before.sign_offs, (key, _, now) => is_owned(now, key))
    and after.baselines.all_changes(before.baselines, (key, _, now) => is_owned(now, key.0))
    and after.snapshots.all_changes(before.snapshots, (key, _, now) => is_owned(now, key.0))
    and after.history.all_changes(before.history, (key, _, now) => is_owned(now, key.0))
}

fn is_owned<T>(row: Private<T>?, review_id: Str) -> Bool { row is none or row?.owner == review_id }

// ## Teams

pub fn only_leads_run_reviews(before: State, after: State, user_id: Str) -> Bool {
  after.reviews.all_changes(before.reviews, (review_id, was, now) => {
    now is not none and (was is none or duties_of(before, review_id, user_id).lead)
  })
}

pub fn only_leads_choose_teams(
  before: State,
  after: State,
  accounts: Members,
  user_id: Str,
) -> Bool {
  after.seats.all_changes(before.seats, ((review_id, person_id), was, now) => {
    is_founder = person_id == user_id and not before.reviews.has(review_id)
    is_founder
      or duties_of(before, review_id, user_id).lead
      or (person_id == user_id
        and adds_lead_to_duties(was, now)
        and are_leads_disabled(before, accounts, review_id))
  })
}

fn adds_lead_to_duties(was: Seat?, now: Seat?) -> Bool {
  held = was?.duties else return false
  not held.is_empty() and now?.duties == Duties { ..held, lead: true }
}

fn are_leads_disabled(db: State, accounts: Members, review_id: Text) -> Bool {
  claim result == on_file.are_leads_disabled(db, accounts, review_id)

  seats = db.seats.all().under(review_id).to_list()
  seats.all(((key, seat)) => not seat.duties.lead or accounts.get(key.1)?.disabled == true)
}

// Whoever changes the team is a lead afterward, so a lead is always left.
pub fn lead_stays(before: State, after: State, user_id: Str) -> Bool {
  after.seats.all_changes(before.seats, ((_, person_id), _, now) => {
    person_id != user_id or now?.duties.lead == true
  })
}

pub fn reviews_have_leads(before: State, after: State) -> Bool {
  after.reviews.all_changes(before.reviews, (review_id, _, _) => has_lead(after, review_id))
    and after.seats.all_changes(before.seats, ((review_id, _), _, _) => has_lead(after, review_id))
}

fn has_lead(db: State, review_id: Text) -> Bool {
  claim result == on_file.has_lead(db, review_id)

  db.seats.all().under(review_id).to_list().any(((_, seat)) => seat.duties.lead)
}

pub fn only_own_join_requests(before: State, after: State, user_id: Str) -> Bool {
  after.join_requests.all_changes(before.join_requests, ((_, person_id), _, now) => {
    now is none or person_id == user_id
  })
}

pub fn only_leads_answer_requests(before: State, after: State, user_id: Str) -> Bool {
  after.join_requests.all_changes(before.join_requests, ((review_id, person_id), _, _) => {
    person_id == user_id or duties_of(before, review_id, user_id).lead
  })
}

// ## Failures

pub fn failures_are_looked_after(before: State, after: State, user_id: Str) -> Bool {
  after.failures.all_changes(before.failures, ((review_id, _), old_row, new_row) => {
    duties = duties_of(before, review_id, user_id)
    now = inside(new_row else return false)
    is_own = now.author_id == user_id and not duties.is_empty() and now.retired_for is none
    was = inside(old_row else return is_own)
    now.author_id == was.author_id and (duties.lead or (is_own and was.retired_for is none))
  })
}

// Retiring a failure leaves its revision alone, or its reviewers would be asked to confirm the
// ratings of words that haven't changed.
pub fn rewording_raises_revision(before: State, after: State) -> Bool {
  after.failures.all_changes(before.failures, (_, old_row, new_row) => {
    (some(was), some(now)) = (old_row, new_row) else return true
    if inside(now).details == inside(was).details {
      inside(now).revision == inside(was).revision
    } else {
      inside(now).revision > inside(was).revision
    }
  })
}

pub fn retired_failures_are_closed(before: State, after: State) -> Bool {
  only_restored = after.failures.all_changes(before.failures, (_, old_row, new_row) => {
    (some(was), some(now)) = (old_row, new_row) else return true
    inside(was).retired_for is none or inside(now) == Failure { ..inside(was), retired_for: none }
  })

  only_restored
    and after.ratings.all_changes(
      before.ratings,
      (key, _, _) => not is_retired(before, key.0, key.1),
    )
    and after.safeguards.all_changes(
      before.safeguards,
      (key, _, _) => not is_retired(before, key.0, key.1),
    )
}

fn is_retired(db: State, review_id: Str, number: Int) -> Bool {
  db.failures.get((review_id, number)) is some(stored) and inside(stored).retired_for is not none
}

// ## Ratings

pub fn only_own_ratings(before: State, after: State, user_id: Str) -> Bool {
  after.ratings.all_changes(before.ratings, ((review_id, _, reviewer_id), _, now) => {
    now is not none and reviewer_id == user_id and duties_of(before, review_id, user_id).reviewer
  })
}

pub fn ratings_are_of_current_words(before: State, after: State) -> Bool {
  after.ratings.all_changes(before.ratings, ((review_id, number, _), _, new_row) => {
    now = inside(new_row else return true)
    after.failures.get((review_id, number)) is some(rated)
      and inside(rated).revision == now.failure_revision
  })
}

// ## Safeguards

fn engineer_of(safeguard: Safeguard) -> Text { safeguard.handed_to else safeguard.author_id }

fn is_writer(safeguard: Safeguard, user_id: Text) -> Bool {
  safeguard.author_id == user_id or safeguard.editor_ids.has(user_id)
}

pub fn safeguards_are_their_engineers(before: State, after: State, user_id: Str) -> Bool {
  after.safeguards.all_changes(before.safeguards, (key, old_row, new_row) => {
    duties = duties_of(before, key.0, user_id)
    now = inside(new_row else return false)
    is_proposal = now.author_id == user_id and now.handed_to is none and now.editor_ids.is_empty()
    was = inside(old_row else return is_proposal and duties.engineer)
    is_own = engineer_of(was) == user_id and duties.engineer
    now.author_id == was.author_id
      and (now.details == was.details or is_own)
      and (now.is_withdrawn == was.is_withdrawn or (now.is_withdrawn and (is_own or duties.lead)))
  })
}

pub fn only_leads_hand_over(before: State, after: State, accounts: Members, user_id: Str) -> Bool {
  after.safeguards.all_changes(before.safeguards, (key, old_row, new_row) => {
    (some(old_stored), some(new_stored)) = (old_row, new_row) else return true
    (was, now) = (inside(old_stored), inside(new_stored))
    if now.handed_to == was.handed_to { return true }
    successor_id = engineer_of(now)
    duties_of(before, key.0, user_id).lead
      and successor_id != engineer_of(was)
      and duties_of(before, key.0, successor_id).engineer
      and accounts.get(successor_id)?.disabled != true
      and now == Safeguard { ..was, handed_to: now.handed_to, revision: now.revision }
  })
}

// So whoever wrote any of a safeguard's words is still known once it has been handed on.
pub fn editors_are_remembered(before: State, after: State, user_id: Text) -> Bool {
  after.safeguards.all_changes(before.safeguards, (_, old_row, new_row) => {
    (some(old_stored), some(new_stored)) = (old_row, new_row) else return true
    (was, now) = (inside(old_stored), inside(new_stored))
    if now.details == was.details or is_writer(was, user_id) {
      now.editor_ids == was.editor_ids
    } else {
      now.editor_ids == was.editor_ids + [user_id]
    }
  })
}

pub fn only_others_verify(before: State, after: State, user_id: Text) -> Bool {
  after.safeguards.all_changes(before.safeguards, (key, old_row, new_row) => {
    now = inside(new_row else return true)
    recorded = now.last_test else return true
    if old_row is some(was) and inside(was).last_test == recorded { return true }
    recorded.verifier_id == user_id
      and engineer_of(now) != user_id
      and not is_writer(now, user_id)
      and duties_of(before, key.0, user_id).verifier
  })
}

// Whichever came first, the pass or the hand-over. An earlier release could save such a safeguard,
// so this asks only about those that change.
pub fn passes_stay_independent(before: State, after: State) -> Bool {
  after.safeguards.all_changes(before.safeguards, ((review_id, number, _), _, new_row) => {
    now = inside(new_row else return true)
    against = inside(after.failures.get((review_id, number)) else return true)
    now.status(against) is not :verified or now.last_test?.verifier_id != engineer_of(now)
  })
}

pub fn results_are_of_current_words(before: State, after: State) -> Bool {
  after.safeguards.all_changes(before.safeguards, ((review_id, number, _), old_row, new_row) => {
    recorded = inside(new_row else return true).last_test else return true
    if old_row is some(was) and inside(was).last_test == recorded { return true }
    after.failures.get((review_id, number)) is some(against)
      and inside(against).revision == recorded.failure_revision
  })
}

pub fn edits_cancel_tests(before: State, after: State) -> Bool {
  after.safeguards.all_changes(before.safeguards, (_, old_row, new_row) => {
    (some(was), some(now)) = (old_row, new_row) else return true
    inside(now).details == inside(was).details or inside(now).last_test is none
  })
}

// Erasing a failed test would put its safeguard back in the promised ranking.
pub fn results_are_not_erased(before: State, after: State) -> Bool {
  after.safeguards.all_changes(before.safeguards, (_, old_row, new_row) => {
    (some(was), some(now)) = (old_row, new_row) else return true
    is_erased = inside(was).last_test is not none and inside(now).last_test is none
    not is_erased or inside(now).details != inside(was).details
  })
}

// So a revision is never used twice, and someone who names one has seen the safeguard as it is.
pub fn safeguard_changes_raise_revision(before: State, after: State) -> Bool {
  after.safeguards.all_changes(before.safeguards, (_, old_row, new_row) => {
    (some(was), some(now)) = (old_row, new_row) else return true
    inside(now).revision > inside(was).revision
  })
}

pub fn withdrawals_are_final(before: State, after: State) -> Bool {
  after.safeguards.all_old_rows(before.safeguards, was => not inside(was).is_withdrawn)
}

pub fn promises_are_lower(before: State, after: State) -> Bool {
  after.safeguards.all_changes(before.safeguards, ((review_id, failure, _), old_row, new_row) => {
    promised = inside(new_row else return true).details.likelihood
    if old_row is some(was) and inside(was).details.likelihood == promised { return true }
    is_below_panel(after, review_id, failure, promised)
  })
}

fn is_below_panel(db: State, review_id: Text, failure: Int, promised: Int) -> Bool {
  claim result == on_file.is_below_panel(db, review_id, failure, promised)

  panel = db.ratings.all().under((review_id, failure)).to_list()
  proof on_file.walk_is_complete(
    db.ratings.entries(),
    panel,
    key => key.0 == review_id and key.1 == failure,
  )
  expect_worse = panel.count(((_, rating)) => inside(rating).details.likelihood > promised)
  expect_worse > 0 and 2 * expect_worse >= panel.size
}

// ## Acceptances

// So an acceptance that was made under one limit never stands under a later one.
pub fn limit_changes_raise_revision(before: State, after: State) -> Bool {
  after.reviews.all_changes(before.reviews, (_, old_row, new_row) => {
    (some(was), some(now)) = (old_row, new_row) else return true
    if now.details.limit == was.details.limit {
      now.limit_revision == was.limit_revision
    } else {
      now.limit_revision > was.limit_revision
    }
  })
}

pub fn only_leads_accept(before: State, after: State, user_id: Str, at: Moment) -> Bool {
  after.acceptances.all_changes(before.acceptances, ((review_id, number), _, new_row) => {
    now = inside(new_row else return true)
    if now.ended is not none { return true }
    is_signed_by(now.lead, user_id, at)
      and duties_of(before, review_id, user_id).lead
      and standing_acceptance(before, review_id, number) is none
      and after.reviews.get(review_id) is some(review)
      and now.limit_revision == review.limit_revision
      and is_over_limit(now, review)
  })
}

fn is_over_limit(accepted: Acceptance, review: Review) -> Bool {
  claim result == on_file.is_over(accepted.seriousness, accepted.likelihood, review)

  accepted.seriousness * accepted.likelihood > review.details.limit
}

pub fn acceptances_only_end(before: State, after: State, user_id: Str) -> Bool {
  after.acceptances.all_changes(before.acceptances, ((review_id, number), _, new_row) => {
    now = inside(new_row else return false)
    ended = now.ended else return true
    standing_acceptance(before, review_id, number) == Acceptance { ..now, ended: none }
      and (ended is not :revoked or duties_of(before, review_id, user_id).lead)
  })
}

pub fn changes_end_acceptances(before: State, after: State) -> Bool {
  after.acceptances.all_changes(
    before.acceptances,
    (key, _, _) => acceptance_fits(after, key.0, key.1),
  )
    and after.failures.all_changes(
      before.failures,
      (key, _, _) => acceptance_fits(after, key.0, key.1),
    )
    and after.ratings.all_changes(
      before.ratings,
      (key, _, _) => acceptance_fits(after, key.0, key.1),
    )
    and after.safeguards.all_changes(
      before.safeguards,
      (key, _, _) => acceptance_fits(after, key.0, key.1),
    )
}

// If an acceptance of this failure stands, the failure is worded and scored as it was accepted.
fn acceptance_fits(db: State, review_id: Text, number: Int) -> Bool {
  claim result == match on_file.standing_acceptance(db, review_id, number) {
    some(standing) => on_file.is_as_accepted(db, review_id, number, standing)
    none => true
  }

  accepted = standing_acceptance(db, review_id, number) else return true
  failure = inside(db.failures.get((review_id, number)) else return false)
  given = db.ratings.all().under((review_id, number)).to_list()
  proof on_file.walk_is_complete(
    db.ratings.entries(),
    given,
    key => key.0 == review_id and key.1 == number,
  )
  opinions = given.map(((_, stored)) => {
    details = inside(stored).details
    Opinion { seriousness: details.seriousness, likelihood: details.likelihood }
  })

  proposed = db.safeguards.all().under((review_id, number)).to_list()
  proof on_file.walk_is_complete(
    db.safeguards.entries(),
    proposed,
    key => key.0 == review_id and key.1 == number,
  )
  promises = proposed.map(((_, stored)) => {
    Promise {
      likelihood: inside(stored).details.likelihood,
      status: inside(stored).status(failure),
    }
  })

  prove opinions == on_file.opinions(db, review_id, number)
  prove promises == on_file.promises(db, review_id, number, failure)
  risk = scoring.assess(opinions, promises) else return false
  proof scoring.levels_are_those_of(
    on_file.opinions(db, review_id, number),
    on_file.promises(db, review_id, number, failure),
    risk,
    accepted.seriousness,
    accepted.likelihood,
  )
  failure.retired_for is none
    and failure.revision == accepted.failure_revision
    and risk.seriousness == accepted.seriousness
    and risk.proven_likelihood == accepted.likelihood
}

fn standing_acceptance(db: State, review_id: Str, number: Int) -> Acceptance? {
  latest = inside(try db.acceptances.get((review_id, number)))
  review = try db.reviews.get(review_id)
  if latest.ended is none and latest.limit_revision == review.limit_revision {
    latest
  } else {
    none
  }
}

// ## Sign-off

pub fn only_leads_ask(before: State, after: State, user_id: Str, at: Moment) -> Bool {
  after.sign_offs.all_changes(before.sign_offs, (review_id, _, new_row) => {
    now = inside(new_row else return true)
    now.state is not :open
      or (is_signed_by(now.lead, user_id, at) and duties_of(before, review_id, user_id).lead)
  })
}

pub fn requests_only_close(before: State, after: State) -> Bool {
  after.sign_offs.all_changes(before.sign_offs, (review_id, _, new_row) => {
    now = inside(new_row else return false)
    now.state is :open or open_request(before, review_id) == SignOffRequest { ..now, state: :open }
  })
}

// So while a request is open, its review is just as it was when that was made.
pub fn changes_close_requests(before: State, after: State) -> Bool {
  after.reviews.all_changes(before.reviews, (key, was, _) => was is none or is_closed(after, key))
    and after.failures.all_changes(before.failures, (key, _, _) => is_closed(after, key.0))
    and after.ratings.all_changes(before.ratings, (key, _, _) => is_closed(after, key.0))
    and after.safeguards.all_changes(before.safeguards, (key, _, _) => is_closed(after, key.0))
    and after.acceptances.all_changes(before.acceptances, (key, _, _) => is_closed(after, key.0))
}

pub fn only_others_answer(before: State, after: State, user_id: Str, at: Moment) -> Bool {
  after.sign_offs.all_changes(before.sign_offs, (review_id, _, new_row) => {
    now = inside(new_row else return true)
    if now.state is :open | :lapsed { return true }
    if now.state is :declined(approver, _) and not is_signed_by(approver, user_id, at) {
      return false
    }

    duties_of(before, review_id, user_id).approver
      and now.lead.account_id != user_id
      and not has_accepted(before, review_id, user_id)
  })
}

fn has_accepted(db: State, review_id: Text, user_id: Text) -> Bool {
  claim result == on_file.has_accepted(db, review_id, user_id)

  numbers = db.acceptances.all().under(review_id).keys().map(key => key.1)
  numbers.any(number => standing_acceptance(db, review_id, number)?.lead.account_id == user_id)
}

pub fn baselines_are_final(before: State, after: State) -> Bool {
  after.baselines.all_old_rows(before.baselines, _ => false)
    and after.snapshots.all_old_rows(before.snapshots, _ => false)
}

pub fn baselines_come_from_requests(before: State, after: State, user_id: Str, at: Moment) -> Bool {
  are_signed = after.baselines.all_changes(before.baselines, (key, _, new_row) => {
    signed = inside(new_row else return true)
    open_request(before, key.0) is some(asked)
      and (signed.name, signed.lead) == (asked.name, asked.lead)
      and is_signed_by(signed.approver, user_id, at)
      and after.sign_offs.get(key.0) is some(answered)
      and inside(answered).state is :signed
      and key.1 == before.baselines.count_under(key.0) + 1
      and after.snapshots.has(key)
  })

  are_signed and after.snapshots.all_changes(before.snapshots, (key, _, _) => {
    after.baselines.has(key) and not before.baselines.has(key)
  })
}

fn is_closed(db: State, review_id: Str) -> Bool { open_request(db, review_id) is none }

fn open_request(db: State, review_id: Str) -> SignOffRequest? {
  latest = inside(try db.sign_offs.get(review_id))
  if latest.state is :open { latest } else { none }
}

// ## The history

pub fn history_only_grows(before: State, after: State, user_id: Str) -> Bool {
  after.history.all_changes(before.history, ((review_id, _), was, now) => {
    was is none
      and now is some(stored)
      and inside(stored).author_id == user_id
      and after.seats.has((review_id, user_id))
  })
}

pub fn entries_are_dated(before: State, after: State, now: Moment) -> Bool {
  after.history.all_changes(
    before.history,
    (_, _, new_row) => inside(new_row else return true).at == now,
  )
}

// The rules below ask for the right entry, but each only for the fields that it names. This asks
// for some entry whatever changed, so it also covers a safeguard whose revision alone goes up, and
// any field that's added later.
pub fn changes_are_recorded(before: State, after: State) -> Bool {
  after.failures.all_changes(before.failures, (key, _, _) => has_new_entry(before, after, key.0))
    and after.ratings.all_changes(
      before.ratings,
      (key, _, _) => has_new_entry(before, after, key.0),
    )
    and after.safeguards.all_changes(
      before.safeguards,
      (key, _, _) => has_new_entry(before, after, key.0),
    )
}

fn has_new_entry(before: State, after: State, review_id: Str) -> Bool {
  after.history.count_under(review_id) > before.history.count_under(review_id)
}

// The entry that starts a review also stands for its founder's seat.
pub fn entries_fit_reviews(before: State, after: State) -> Bool {
  after.reviews.all_changes(before.reviews, (review_id, _, _) => {
    adds_entry_about(before, after, review_id, none, :settings)
  })
    and after.seats.all_changes(before.seats, ((review_id, _), _, _) => {
      not before.reviews.has(review_id) or adds_entry_about(before, after, review_id, none, :team)
    })
}

// A change that does several things needs an entry for each.
pub fn entries_fit_failures(before: State, after: State) -> Bool {
  after.failures.all_changes(before.failures, (key, old_row, new_row) => {
    now = inside(new_row else return true)
    was = inside(old_row else return adds_entry(before, after, key, :listed))
    retirement: EventKind = if now.retired_for is none { :restored } else { :retired }
    (now.details == was.details or adds_entry(before, after, key, :reworded))
      and (now.retired_for == was.retired_for or adds_entry(before, after, key, retirement))
  })
}

pub fn entries_fit_ratings(before: State, after: State) -> Bool {
  after.ratings.all_changes(before.ratings, ((review_id, number, _), _, _) => {
    adds_entry(before, after, (review_id, number), :rated)
  })
}

pub fn entries_fit_safeguards(before: State, after: State) -> Bool {
  after.safeguards.all_changes(before.safeguards, ((review_id, number, _), old_row, new_row) => {
    about = (review_id, number)
    now = inside(new_row else return true)
    was = inside(old_row else return adds_entry(before, after, about, :proposed))
    is_tested = now.last_test is not none and now.last_test != was.last_test
    outcome: EventKind = if now.last_test?.outcome == :passed { :passed } else { :failed }
    (now.details == was.details or adds_entry(before, after, about, :revised))
      and (now.is_withdrawn == was.is_withdrawn or adds_entry(before, after, about, :withdrawn))
      and (not is_tested or adds_entry(before, after, about, outcome))
  })
}

pub fn entries_fit_hand_overs(before: State, after: State) -> Bool {
  after.safeguards.all_changes(before.safeguards, ((review_id, number, _), old_row, new_row) => {
    (some(was), some(now)) = (old_row, new_row) else return true
    inside(now).handed_to == inside(was).handed_to
      or adds_entry(before, after, (review_id, number), :handed_over)
  })
}

// A lapse is nobody's doing, so it has no entry.
pub fn entries_fit_acceptances(before: State, after: State) -> Bool {
  after.acceptances.all_changes(before.acceptances, (key, _, new_row) => {
    ended = inside(new_row else return true).ended
    if ended is not none and ended != :revoked { return true }
    adds_entry(before, after, key, if ended is none { :accepted } else { :revoked })
  })
}

pub fn entries_fit_requests(before: State, after: State) -> Bool {
  after.sign_offs.all_changes(before.sign_offs, (review_id, _, new_row) => {
    match inside(new_row else return true).state {
      :open => adds_entry_about(before, after, review_id, none, :asked)
      :lapsed => true
      :declined(_, _) => adds_entry_about(before, after, review_id, none, :declined)
      :signed => adds_entry_about(before, after, review_id, none, :signed)
    }
  })
}

// `about` is a failure's review and number.
fn adds_entry(before: State, after: State, about: (Text, Int), kind: EventKind) -> Bool {
  adds_entry_about(before, after, about.0, about.1, kind)
}

fn adds_entry_about(
  before: State,
  after: State,
  review_id: Str,
  failure: Int?,
  kind: EventKind,
) -> Bool {
  reader = private_rows.read_as(review_id)
  added = after.history.total_change(before.history, stored => {
    is_match = stored.read(reader) is some(entry)
      and entry.event.failure == failure
      and entry.event.kind == kind
    if is_match { 1 } else { 0 }
  })

  added > 0
}
