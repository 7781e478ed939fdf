// What the server saves, and the rules that it follows. Rows are held in memory, and each change is
// synced to a log on disk before the reply is sent.
import server/members
import server/private_rows { Private }
import server/saved_state
import server/store
import ./on_file
import ./roles { Role }
import ./rows {
  Acceptance, Baseline, Entry, Failure, JoinRequest, Rating, Review, Safeguard, Seat,
  SignOffRequest, Snapshot,
}
import ./rules

// A form shows the message that follows each `where`.
pub type UserName = Text
  where not it.is_blank() and it.char_count() <= 100, "Enter a name of up to 100 characters."

// The owner of each private row is its review.
pub type State {
  // By user id. Two people can have the same name, so show who did something with
  // `account.identify`, which adds their address.
  pub names: store.Table<Text, UserName> = store.Table(),

  pub reviews: store.Table<Text, Review> = store.Table(),

  // By review and user id.
  pub seats: store.Table<(Text, Text), Seat, store.InMemory, SeatIndexes> = store.Table(),
  pub join_requests: store.Table<(Text, Text), Private<JoinRequest>> = store.Table(),

  // By review and number.
  pub failures: store.Table<(Text, Int), Private<Failure>> = store.Table(),

  // By review, failure and reviewer.
  pub ratings: store.Table<(Text, Int, Text), Private<Rating>> = store.Table(),

  // By review, failure and number.
  pub safeguards: store.Table<(Text, Int, Int), Private<Safeguard>> = store.Table(),

  // Each failure's latest, by review and failure.
  pub acceptances: store.Table<(Text, Int), Private<Acceptance>> = store.Table(),

  // Each review's latest, by review.
  pub sign_offs: store.Table<Text, Private<SignOffRequest>> = store.Table(),

  // By review and number. A snapshot is large, so it's kept apart from its baseline's signatures.
  pub baselines: store.Table<(Text, Int), Private<Baseline>> = store.Table(),
  pub snapshots: store.Table<(Text, Int), Private<Snapshot>> = store.Table(),

  // By review and id.
  pub history: store.Table<(Text, Text), Private<Entry>, store.InMemory, EntryIndexes> =
    store.Table(),
}

pub data SeatIndexes { person: store.Index<Text> }

pub SeatIndexes is store.Indexes<(Text, Text), Seat> {
  fn add_keys(edit self, key: (Text, Text), _seat: Seat) { @person.add(key.1) }
}

pub data EntryIndexes { failure: store.Index<(Text, Int)> }

pub EntryIndexes is store.Indexes<(Text, Text), Private<Entry>> {
  fn add_keys(edit self, key: (Text, Text), stored: Private<Entry>) {
    number = stored.read_for_index(@failure).event.failure else return
    @failure.add((key.0, number))
  }
}

pub State is store.Tables

pub const database = saved_state.Database<State>.new()

// Users sign in with an email address that they've shown is theirs. Their session is in a cookie.
pub const store_options: saved_state.Options = saved_state.Options {
  members: members.Options {
    token_transport: :cookie,
    names: :confirmed_emails,
    // So that an admin who leaves can be removed by another. Any admin can then demote or disable
    // the rest, so say that in your README.
    top_role: Role.admin.rank(),
  },
}

pub State is saved_state.Stored {
  keeps_members = true
  keeps_jobs = true
  staff_role = Role.staff.rank()  // The lowest rank for an export that takes `Staff`.

  // This runs after every change, and nothing is saved if a rule is broken. The topics are those
  // of rules.stet and state.tests.
  fn rules(before: State, after: State, edit tx: saved_state.Tx) {
    // A new table won't compile until it's listed here, which is a reminder to give it a rule.
    State {
      names,
      reviews: _,
      seats: _,
      join_requests: _,
      failures: _,
      ratings: _,
      safeguards: _,
      acceptances: _,
      sign_offs: _,
      baselines: _,
      snapshots: _,
      history: _,
    } = after

    only_own_name = names.all_changes(before.names, (member_id, _, _) => member_id == tx.user_id)
    tx.guard_rule(
      "only staff can set someone else's name",
      only_own_name or tx.role >= Role.staff.rank(),
    )

    keep_team_rules(before, after, edit tx)
    keep_failure_rules(before, after, edit tx)
    keep_rating_rules(before, after, edit tx)
    keep_safeguard_rules(before, after, edit tx)

    // These come early, since `stet prove --thorough` can't show them of `accept` if they're last.
    keep_history_rules(before, after, edit tx)

    keep_acceptance_rules(before, after, edit tx)
    keep_sign_off_rules(before, after, edit tx)

    // The test in `invariants` reads only the rows that changed, and this is about every review.
    if not tx.skips_proof {
      proved require if on_file.every_review_has_lead(before) {
        on_file.every_review_has_lead(after)
      }
    }
  }

  // These are true of the rows, whoever saved them. So a start tests the old rows against them too.
  fn invariants(before: State, after: State, edit checks: saved_state.Checks) {
    kept_owners = checks.keeps_rule(
      "a private row belongs to the review that it's saved under",
      rules.reviews_own_their_rows(before, after),
    )
    proved require kept_owners

    kept_leads =
      checks.keeps_rule("a review always has a lead", rules.reviews_have_leads(before, after))
    proved require kept_leads
  }
}

pub proof fn new_state_is_valid() { claim on_file.every_review_has_lead(State {}) }

// ## The rules, by topic
// Each `keeps_rule` refuses a change that breaks its rule, and the `proved require` after it has
// `stet prove` show that no mutation can make one.

fn keep_team_rules(before: State, after: State, edit tx: saved_state.Tx) {
  kept_settings = tx.keeps_rule(
    "only a lead can change a review's settings",
    rules.only_leads_run_reviews(before, after, tx.user_id),
  )
  proved require kept_settings

  kept_teams = tx.keeps_rule(
    "only a lead can choose the team, but for a takeover while every lead is disabled",
    rules.only_leads_choose_teams(before, after, tx.members, tx.user_id),
  )
  proved require kept_teams

  kept_lead = tx.keeps_rule(
    "a lead can't step down by themselves",
    rules.lead_stays(before, after, tx.user_id),
  )
  proved require kept_lead

  kept_requests = tx.keeps_rule(
    "nobody can ask to join in someone else's name",
    rules.only_own_join_requests(before, after, tx.user_id),
  )
  proved require kept_requests

  kept_answers = tx.keeps_rule(
    "only a lead can answer someone's request to join",
    rules.only_leads_answer_requests(before, after, tx.user_id),
  )
  proved require kept_answers
}

fn keep_failure_rules(before: State, after: State, edit tx: saved_state.Tx) {
  kept_failures = tx.keeps_rule(
    "failures are changed only by those who may, and are never deleted",
    rules.failures_are_looked_after(before, after, tx.user_id),
  )
  proved require kept_failures

  kept_failure_revisions = tx.keeps_rule(
    "a failure's revision goes up when it's reworded, and only then",
    rules.rewording_raises_revision(before, after),
  )
  proved require kept_failure_revisions

  kept_retirements = tx.keeps_rule(
    "a retired failure takes no changes until it's restored",
    rules.retired_failures_are_closed(before, after),
  )
  proved require kept_retirements
}

fn keep_rating_rules(before: State, after: State, edit tx: saved_state.Tx) {
  kept_ratings = tx.keeps_rule(
    "a rating is changed only by its reviewer, and is never removed",
    rules.only_own_ratings(before, after, tx.user_id),
  )
  proved require kept_ratings

  kept_rated_words = tx.keeps_rule(
    "a rating is of its failure as that's now worded",
    rules.ratings_are_of_current_words(before, after),
  )
  proved require kept_rated_words
}

fn keep_safeguard_rules(before: State, after: State, edit tx: saved_state.Tx) {
  kept_safeguards = tx.keeps_rule(
    "a safeguard is its engineer's work, keeps its author, and is never deleted",
    rules.safeguards_are_their_engineers(before, after, tx.user_id),
  )
  proved require kept_safeguards

  kept_hand_overs = tx.keeps_rule(
    "only a lead hands a safeguard over, as it is, to another engineer whose account works",
    rules.only_leads_hand_over(before, after, tx.members, tx.user_id),
  )
  proved require kept_hand_overs

  kept_editors = tx.keeps_rule(
    "a safeguard remembers everyone who has edited it",
    rules.editors_are_remembered(before, after, tx.user_id),
  )
  proved require kept_editors

  kept_independence = tx.keeps_rule(
    "a test is recorded only by a verifier who neither has the safeguard nor wrote any of it",
    rules.only_others_verify(before, after, tx.user_id),
  )
  proved require kept_independence

  kept_passes = tx.keeps_rule(
    "no change leaves a safeguard verified by the engineer who has it",
    rules.passes_stay_independent(before, after),
  )
  proved require kept_passes

  kept_tested_words = tx.keeps_rule(
    "a test result is for its failure as that's now worded",
    rules.results_are_of_current_words(before, after),
  )
  proved require kept_tested_words

  kept_cancelling = tx.keeps_rule(
    "editing a safeguard cancels its verification",
    rules.edits_cancel_tests(before, after),
  )
  proved require kept_cancelling

  kept_results = tx.keeps_rule(
    "a test result goes only when its safeguard is edited or tested again",
    rules.results_are_not_erased(before, after),
  )
  proved require kept_results

  kept_safeguard_revisions = tx.keeps_rule(
    "a safeguard's revision goes up with every change",
    rules.safeguard_changes_raise_revision(before, after),
  )
  proved require kept_safeguard_revisions

  kept_withdrawals = tx.keeps_rule(
    "a withdrawn safeguard takes no more changes",
    rules.withdrawals_are_final(before, after),
  )
  proved require kept_withdrawals

  kept_promises = tx.keeps_rule(
    "a safeguard promises less than the panel expects",
    rules.promises_are_lower(before, after),
  )
  proved require kept_promises
}

fn keep_acceptance_rules(before: State, after: State, edit tx: saved_state.Tx) {
  kept_limit_revisions = tx.keeps_rule(
    "the limit's revision goes up when the limit changes, and only then",
    rules.limit_changes_raise_revision(before, after),
  )
  proved require kept_limit_revisions

  kept_accepting = tx.keeps_rule(
    "a risk over the limit is accepted by a lead in their own name, while no acceptance stands",
    rules.only_leads_accept(before, after, tx.user_id, tx.now),
  )
  proved require kept_accepting

  kept_endings = tx.keeps_rule(
    "an acceptance is never edited or deleted, ends once, and is revoked only by a lead",
    rules.acceptances_only_end(before, after, tx.user_id),
  )
  proved require kept_endings

  kept_lapses = tx.keeps_rule(
    "an acceptance stands only while its failure is worded and scored as it was",
    rules.changes_end_acceptances(before, after),
  )
  proved require kept_lapses
}

fn keep_sign_off_rules(before: State, after: State, edit tx: saved_state.Tx) {
  kept_asking = tx.keeps_rule(
    "only a lead asks for sign-off, in their own name",
    rules.only_leads_ask(before, after, tx.user_id, tx.now),
  )
  proved require kept_asking

  kept_closings = tx.keeps_rule(
    "a request for sign-off is never edited or deleted, and closes once",
    rules.requests_only_close(before, after),
  )
  proved require kept_closings

  kept_reviews_still = tx.keeps_rule(
    "a request for sign-off is open only until its review changes",
    rules.changes_close_requests(before, after),
  )
  proved require kept_reviews_still

  kept_two_accounts = tx.keeps_rule(
    "a request is answered only by an approver who neither made it nor accepted a risk in it",
    rules.only_others_answer(before, after, tx.user_id, tx.now),
  )
  proved require kept_two_accounts

  kept_baselines =
    tx.keeps_rule("a signed baseline never changes", rules.baselines_are_final(before, after))
  proved require kept_baselines

  kept_signings = tx.keeps_rule(
    "a baseline is made only by signing the open request, and takes the next number",
    rules.baselines_come_from_requests(before, after, tx.user_id, tx.now),
  )
  proved require kept_signings
}

fn keep_history_rules(before: State, after: State, edit tx: saved_state.Tx) {
  kept_history = tx.keeps_rule(
    "the history is only added to, by a team member in their own name",
    rules.history_only_grows(before, after, tx.user_id),
  )
  proved require kept_history

  kept_dates = tx.keeps_rule(
    "an entry has the time of its change",
    rules.entries_are_dated(before, after, tx.now),
  )
  proved require kept_dates

  kept_record = tx.keeps_rule(
    "each change to the risks is in the history",
    rules.changes_are_recorded(before, after),
  )
  proved require kept_record

  kept_review_entries = tx.keeps_rule(
    "the history says when the team or the settings were changed",
    rules.entries_fit_reviews(before, after),
  )
  proved require kept_review_entries

  kept_failure_entries = tx.keeps_rule(
    "the history says what was done to which failure",
    rules.entries_fit_failures(before, after),
  )
  proved require kept_failure_entries

  kept_rating_entries = tx.keeps_rule(
    "the history says which failure was rated",
    rules.entries_fit_ratings(before, after),
  )
  proved require kept_rating_entries

  kept_safeguard_entries = tx.keeps_rule(
    "the history says what was done to which failure's safeguard",
    rules.entries_fit_safeguards(before, after),
  )
  proved require kept_safeguard_entries

  kept_hand_over_entries = tx.keeps_rule(
    "the history says which failure's safeguard was handed over",
    rules.entries_fit_hand_overs(before, after),
  )
  proved require kept_hand_over_entries

  kept_acceptance_entries = tx.keeps_rule(
    "the history says which risk was accepted, or had that revoked",
    rules.entries_fit_acceptances(before, after),
  )
  proved require kept_acceptance_entries

  kept_request_entries = tx.keeps_rule(
    "the history says when sign-off was asked for, declined or given",
    rules.entries_fit_requests(before, after),
  )
  proved require kept_request_entries
}
