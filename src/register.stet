// What the page is told about a review's failures.
import server/backend { Request, User }
import server/members { Members }
import ../share/codes { Revisions, SafeguardId }
import ../share/details { FailureDetails, Outcome, RatingDetails, SafeguardDetails }
import ../share/scoring { Risk, Status }
import ../share/standing { Standing }
import ./access { FailureAction, Member, SafeguardAction }
import ./account { Identity }
import ./history
import ./on_file
import ./risks
import ./rows { Acceptance, Ending, Failure, Rating, Review, Safeguard }
import ./state { State, database }

// `outdated_count` is how many of its ratings are for an earlier wording. `has_own_pass` says that
// one of its safeguards is verified by the engineer who has it, which an earlier release allowed.
pub data FailureSummary {
  key number: Int,
  details: FailureDetails,
  revision: Int,
  retired_for: Text?,
  risk: Risk?,
  rating_count: Int,
  outdated_count: Int,
  is_accepted: Bool,
  safeguards: List<Status>,
  has_own_pass: Bool,
}

pub fn FailureSummary.standing(self, limit: Int) -> Standing {
  Standing.on(@risk, limit, is_retired: @retired_for is not none, is_accepted: @is_accepted)
}

// Here and in a test, `is_outdated` says that the failure has been reworded since.
pub data ShownRating {
  key reviewer_id: Text,
  reviewer: Identity,
  details: RatingDetails,
  is_mine: Bool,
  is_outdated: Bool,
}

pub data ShownTest {
  outcome: Outcome,
  evidence: Text,
  verifier: Identity,
  at: Moment,
  is_outdated: Bool,
}

// `author` proposed it, and `engineer` has it now.
pub data ShownSafeguard {
  id: SafeguardId,
  details: SafeguardDetails,
  author: Identity,
  engineer: Identity,
  revisions: Revisions,
  status: Status,
  last_test: ShownTest?,
  is_mine: Bool,
  allowed: List<SafeguardAction>,
}

// `ending` is none while the acceptance stands.
pub data ShownAcceptance { id: Text, reason: Text, lead: Identity, at: Moment, ending: Ending? }

// All that's known of one failure. `allowed` is what the user may do to it.
pub data Dossier {
  summary: FailureSummary,
  author: Text,
  change_count: Int,
  allowed: List<FailureAction>,
  ratings: List<ShownRating>,
  safeguards: List<ShownSafeguard>,
  acceptance: ShownAcceptance?,
}

export query list(user: User, db: State, review_id: Text) -> List<FailureSummary> {
  claim if succeeds { is_register(result, db, review_id) }

  summaries(db, access.enter(db, user, review_id))
}

pub fn summaries(db: State, member: Member) -> List<FailureSummary> {
  claim is_register(result, db, member.review_id())

  access.failures(db, member).map(((number, failure)) => summarize(db, member, number, failure))
}

export query dossier(user: User, request: Request, review_id: Text, number: Int) -> Dossier {
  accounts = database.members()
  database.read(request, db => dossier_for(db, accounts, user, review_id, number))
}

fn dossier_for(db: State, accounts: Members, user: User, review_id: Text, number: Int) -> Dossier {
  claim if succeeds {
    on_file.failure(db, review_id, number) is some(saved)
      and is_summary(result.summary, db, review_id, number, saved)
  }

  claim if succeeds {
    db.seats.has((review_id, user.id)) and credits_makers(result, db, accounts, review_id)
  }

  member = access.enter(db, user, review_id)
  compile(db, accounts, member, number, access.failure(db, member, number))
}

pub fn dossiers(db: State, accounts: Members, member: Member) -> List<Dossier> {
  claim every shown in result { credits_makers(shown, db, accounts, member.review_id()) }

  access.failures(db, member)
    .map(((number, failure)) => compile(db, accounts, member, number, failure))
}

fn compile(db: State, accounts: Members, member: Member, number: Int, failure: Failure) -> Dossier {
  claim credits_makers(result, db, accounts, member.review_id())

  Dossier {
    summary: summarize(db, member, number, failure),
    author: account.name_of(db, failure.author_id),
    change_count: history.change_count(db, member, number),
    allowed: FailureAction.all.filter(action => member.failure_refusal(failure, action) is none),
    ratings: shown_ratings(db, accounts, member, number, failure),
    safeguards: shown_safeguards(db, accounts, member, number, failure),
    acceptance: access.acceptance(db, member, number)
      .map(latest => ShownAcceptance(latest, access.review(db, member))),
  }
}

pub fn summarize(db: State, member: Member, number: Int, failure: Failure) -> FailureSummary {
  claim is_summary(result, db, member.review_id(), number, failure)

  ratings = access.ratings(db, member, number)
  risk = risks.of_failure(db, member, number, failure, ratings)
  is_accepted = access.standing_acceptance(db, member, number) is not none
  FailureSummary(number, failure, risk, ratings, access.safeguards(db, member, number), is_accepted)
}

fn shown_ratings(
  db: State,
  accounts: Members,
  member: Member,
  number: Int,
  failure: Failure,
) -> List<ShownRating> {
  access.ratings(db, member, number).map(((reviewer_id, rating)) => ShownRating {
    ..ShownRating(reviewer_id, account.identify(db, accounts, reviewer_id), rating, failure),
    is_mine: reviewer_id == member.id,
  })
}

fn shown_safeguards(
  db: State,
  accounts: Members,
  member: Member,
  number: Int,
  failure: Failure,
) -> List<ShownSafeguard> {
  access.safeguards(db, member, number).map(((id, saved)) => ShownSafeguard {
    ..ShownSafeguard(id, saved, failure, person_id => account.identify(db, accounts, person_id)),
    is_mine: saved.engineer_id() == member.id,
    allowed: SafeguardAction.all.filter(it => member.safeguard_refusal(failure, saved, it) is none),
  })
}

// ## Rows as anyone would see them, whether they're today's or a baseline's

pub fn FailureSummary.new(
  number: Int,
  failure: Failure,
  risk: Risk?,
  ratings: [(Text, Rating)],
  safeguards: [(SafeguardId, Safeguard)],
  is_accepted: Bool,
) -> FailureSummary {
  FailureSummary {
    number,
    details: failure.details,
    revision: failure.revision,
    retired_for: failure.retired_for,
    risk,
    rating_count: ratings.size,
    outdated_count: failure.outdated_count(ratings),
    is_accepted,
    safeguards: safeguards.map(((_, saved)) => saved.status(failure)),
    has_own_pass: safeguards.any(
      ((_, saved)) => saved.is_verified_by(failure, saved.engineer_id())
    ),
  }
}

pub fn ShownRating.new(
  reviewer_id: Str,
  take reviewer: Identity,
  rating: Rating,
  failure: Failure,
) -> ShownRating {
  ShownRating {
    reviewer_id,
    reviewer,
    details: rating.details,
    is_mine: false,
    is_outdated: rating.is_outdated(failure),
  }
}

pub fn ShownSafeguard.new(
  id: SafeguardId,
  saved: Safeguard,
  failure: Failure,
  identify: fn(Str) -> Identity,
) -> ShownSafeguard {
  ShownSafeguard {
    id,
    details: saved.details,
    author: identify(saved.author_id),
    engineer: identify(saved.engineer_id()),
    revisions: Revisions { failure: failure.revision, safeguard: saved.revision },
    status: saved.status(failure),
    last_test: saved.last_test.map(it => ShownTest {
      outcome: it.outcome,
      evidence: it.evidence,
      verifier: identify(it.verifier_id),
      at: it.at,
      is_outdated: it.is_outdated(failure),
    }),
    is_mine: false,
    allowed: [],
  }
}

pub fn ShownAcceptance.new(saved: Acceptance, review: Review) -> ShownAcceptance {
  ShownAcceptance {
    id: saved.id,
    reason: saved.reason,
    lead: saved.lead.person,
    at: saved.lead.at,
    ending: saved.ending(review),
  }
}

// ## What the claims mean

pub spec fn is_register(listed: [FailureSummary], db: State, review_id: Text) -> Bool {
  saved = on_file.failure_rows(db, review_id)
  listed.size == saved.size and every i, (key, stored) in saved {
    is_summary(listed[i], db, review_id, key.1, on_file.inside(stored))
  }
}

// Each of the failure's ratings, safeguards and results is there, with the address of the account
// that it's saved as the work of.
spec fn credits_makers(shown: Dossier, db: State, accounts: Members, review_id: Text) -> Bool {
  ratings = on_file.rating_rows(db, review_id, shown.summary.number)
  credits_reviewers = shown.ratings.size == ratings.size and every i, (key, stored) in ratings {
    shown.ratings[i].details == on_file.inside(stored).details
      and shown.ratings[i].reviewer.email == accounts.get(key.2)?.name
  }

  safeguards = on_file.safeguard_rows(db, review_id, shown.summary.number)
  credits_reviewers
    and shown.safeguards.size == safeguards.size
    and every i, (key, stored) in safeguards {
      shown.safeguards[i].id.number == key.2
        and credits_safeguard(shown.safeguards[i], on_file.inside(stored), accounts)
    }
}

spec fn credits_safeguard(shown: ShownSafeguard, saved: Safeguard, accounts: Members) -> Bool {
  credits_engineers = shown.author.email == accounts.get(saved.author_id)?.name
    and shown.engineer.email == accounts.get(saved.handed_to else saved.author_id)?.name
  credits_engineers and match saved.last_test {
    some(done) =>
      shown.last_test is some(told) and told.verifier.email == accounts.get(done.verifier_id)?.name
    none => shown.last_test is none
  }
}

pub spec fn is_summary(
  summary: FailureSummary,
  db: State,
  review_id: Text,
  number: Int,
  saved: Failure,
) -> Bool {
  summary.number == number
    and summary.details == saved.details
    and summary.retired_for == saved.retired_for
    and on_file.has_risk(db, review_id, number, saved, summary.risk)
    and summary.is_accepted == (on_file.standing_acceptance(db, review_id, number) is not none)
    and summary.rating_count == on_file.rating_rows(db, review_id, number).size
    and summary.outdated_count == on_file.outdated_count(db, review_id, number, saved)
    and summary.has_own_pass == on_file.has_own_pass(db, review_id, number, saved)
}
