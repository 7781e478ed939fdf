// What the page is told about a review's baselines. It all comes from what was saved as they were
// signed, and none of it from today's rows or accounts.
import calls
import server/backend { User }
import ../share/details { ReviewDetails }
import ./access { Member }
import ./account { Identity }
import ./on_file
import ./rankings { Rankings }
import ./register { Dossier, FailureSummary, ShownAcceptance, ShownRating, ShownSafeguard }
import ./rows { Baseline, FiledFailure, Snapshot }
import ./state { State }

pub data ShownBaseline {
  key number: Int,
  name: Text,
  lead: Identity,
  asked_at: Moment,
  approver: Identity,
  signed_at: Moment,
}

pub data SignedReview {
  baseline: ShownBaseline,
  settings: ReviewDetails,
  standings: Rankings,
  failures: List<FailureSummary>,
}

pub data SignedFailure { baseline: ShownBaseline, limit: Int, dossier: Dossier }

// Gives the newest first.
export query list(user: User, db: State, review_id: Text) -> List<ShownBaseline> {
  signed = access.baselines(db, access.enter(db, user, review_id))
  signed.map(((number, baseline)) => ShownBaseline(number, baseline)).reversed()
}

export query one(user: User, db: State, review_id: Text, number: Int) -> SignedReview {
  claim if succeeds {
    db.seats.has((review_id, user.id))
      and db.snapshots.row((review_id, number)) is some(stored)
      and result.settings == on_file.inside(stored).review.details
      and are_as_filed(result.failures, on_file.inside(stored))
  }

  member = access.enter(db, user, review_id)
  snapshot = access.snapshot(db, member, number)
  failures = summaries(snapshot)
  SignedReview {
    baseline: shown(db, member, number),
    settings: snapshot.review.details,
    standings: Rankings(failures.filter(it => it.retired_for is none)),
    failures,
  }
}

export query failure(
  user: User,
  db: State,
  review_id: Text,
  number: Int,
  failure: Int,
) -> SignedFailure {
  member = access.enter(db, user, review_id)
  snapshot = access.snapshot(db, member, number)
  filed = snapshot.failures.first_where(it => it.number == failure)
    else fail calls.not_found("This baseline has no such failure.")
  SignedFailure {
    baseline: shown(db, member, number),
    limit: snapshot.review.details.limit,
    dossier: dossier(snapshot, filed),
  }
}

pub fn shown(db: State, member: Member, number: Int) -> ShownBaseline {
  ShownBaseline(number, access.baseline(db, member, number))
}

fn ShownBaseline.new(number: Int, saved: Baseline) -> ShownBaseline {
  ShownBaseline {
    number,
    name: saved.name,
    lead: saved.lead.person,
    asked_at: saved.lead.at,
    approver: saved.approver.person,
    signed_at: saved.approver.at,
  }
}

pub fn summaries(snapshot: Snapshot) -> List<FailureSummary> {
  claim are_as_filed(result, snapshot)

  snapshot.failures.map(filed => summary(snapshot, filed))
}

fn summary(snapshot: Snapshot, filed: FiledFailure) -> FailureSummary {
  FiledFailure { number, failure, ratings, safeguards, acceptance, risk } = filed
  is_accepted = acceptance is some(latest) and latest.ending(snapshot.review) is none
  FailureSummary(number, failure, risk, ratings, safeguards, is_accepted)
}

// Nothing can be done to a failure in a baseline, so it has no changes to count.
pub fn dossier(snapshot: Snapshot, filed: FiledFailure) -> Dossier {
  Dossier {
    summary: summary(snapshot, filed),
    author: identify(snapshot, filed.failure.author_id).name,
    change_count: 0,
    allowed: [],
    ratings: filed.ratings.map(((id, rating)) => {
      ShownRating(id, identify(snapshot, id), rating, filed.failure)
    }),
    safeguards: filed.safeguards.map(((id, saved)) => {
      ShownSafeguard(id, saved, filed.failure, person_id => identify(snapshot, person_id))
    }),
    acceptance: filed.acceptance.map(latest => ShownAcceptance(latest, snapshot.review)),
  }
}

fn identify(snapshot: Snapshot, person_id: Str) -> Identity {
  snapshot.people.get(person_id) else panic("a snapshot has everyone whose work is in it")
}

// ## What the claims mean

spec fn are_as_filed(shown: [FailureSummary], snapshot: Snapshot) -> Bool {
  shown.size == snapshot.failures.size and every i, filed in snapshot.failures {
    (shown[i].number, shown[i].details, shown[i].risk)
        == (filed.number, filed.failure.details, filed.risk)
      and (shown[i].retired_for is none) == (filed.failure.retired_for is none)
      and shown[i].is_accepted
        == (filed.acceptance is some(it) and it.ending(snapshot.review) is none)
  }
}
