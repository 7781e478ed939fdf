// Copies a review's rows for a baseline.
import server/members { Members }
import ./access { Member }
import ./account { Identity }
import ./on_file
import ./risks
import ./rows { Failure, FiledFailure, Snapshot }
import ./state { State }

pub fn of_review(db: State, accounts: Members, member: Member) -> Snapshot {
  claim on_file.is_copy(result, db, member.review_id())
  claim every id, person in result.people { accounts.get(id)?.name == person.email }
  claim every filed in result.failures { has_makers(result.people, filed) }

  failures =
    access.failures(db, member).map(((number, failure)) => file(db, member, number, failure))
  var people = Map<Text, Identity>()
  ids = failures.flat_map(makers)
  for done, id in ids {
    invariant every earlier in ids[..done] { people.has(earlier) }

    if not people.has(id) { people[id] = account.identify(db, accounts, id) }
  }

  Snapshot { review: access.review(db, member), failures, people, has_retirement_column: true }
}

fn file(db: State, member: Member, number: Int, failure: Failure) -> FiledFailure {
  claim on_file.is_filed(result, db, member.review_id(), number, failure)

  ratings = access.ratings(db, member, number)
  FiledFailure {
    number,
    risk: risks.of_failure(db, member, number, failure, ratings),
    failure,
    ratings,
    safeguards: access.safeguards(db, member, number),
    acceptance: access.acceptance(db, member, number),
  }
}

// The ids of those who listed the failure, rated it, and proposed, have or tested its safeguards.
fn makers(filed: FiledFailure) -> List<Text> {
  claim every id: Text {
    if is_maker(id, filed) { result.has(id) }
  }

  [filed.failure.author_id]
    + filed.ratings.map(((reviewer_id, _)) => reviewer_id)
    + filed.safeguards.map(((_, safeguard)) => safeguard.author_id)
    + filed.safeguards.map(((_, safeguard)) => safeguard.engineer_id())
    + filed.safeguards.filter_map(((_, safeguard)) => safeguard.last_test?.verifier_id)
}

// ## What the claims mean

spec fn has_makers(people: Map<Text, Identity>, filed: FiledFailure) -> Bool {
  every id: Text {
    if is_maker(id, filed) { people.has(id) }
  }
}

spec fn is_maker(id: Text, filed: FiledFailure) -> Bool {
  filed.failure.author_id == id
    or (any (reviewer_id, _) in filed.ratings { reviewer_id == id })
    or any (_, saved) in filed.safeguards {
      saved.author_id == id or saved.handed_to == id or saved.last_test?.verifier_id == id
    }
}
