// The rows that the server saves. state.stet has their tables.
import ../share/codes { SafeguardId }
import ../share/details {
  Explanation, FailureDetails, Outcome, RatingDetails, ReviewDetails, SafeguardDetails, Title,
}
import ../share/duties { Duties }
import ../share/scales { Level }
import ../share/scoring { Risk, Status }
import ./account { Identity }

// `limit_revision` goes up each time that the limit changes, even back to an earlier one.
pub data Review { details: ReviewDetails, limit_revision: Int = 1 }

// A person's place on a review's team.
pub data Seat { duties: Duties }

// Anyone can choose any name, so a lead goes by the address, which its owner has confirmed.
pub data JoinRequest { email: Text }

// One way that the product could fail. `revision` goes up each time that it's reworded.
pub data Failure {
  details: FailureDetails,
  author_id: Text,
  revision: Int = 1,
  retired_for: Explanation? = none,
}

pub data Rating { details: RatingDetails, failure_revision: Int }

// A rating or a test result is outdated if it's for an earlier wording of its failure. The code
// uses that word for nothing else.
pub fn Rating.is_outdated(self, against: Failure) -> Bool { @failure_revision != against.revision }

// `ratings` are the failure's own, each with its reviewer's id.
pub fn Failure.outdated_count(self, ratings: [(Text, Rating)]) -> Int {
  ratings.count(((_, rating)) => rating.is_outdated(self))
}

// A result that was saved without a `failure_revision` is taken to be for the first wording, so
// that it's never credited to later words.
pub data TestResult {
  outcome: Outcome,
  evidence: Explanation,
  verifier_id: Text,
  at: Moment,
  failure_revision: Int = 1,
}

pub fn TestResult.is_outdated(self, against: Failure) -> Bool {
  @failure_revision != against.revision
}

// `revision` goes up with every change, so a screen that's out of date can always be told.
// `author_id` is whoever proposed it, and `editor_ids` has everyone else who has ever edited it.
pub data Safeguard {
  details: SafeguardDetails,
  author_id: Text,
  revision: Int = 1,
  is_withdrawn: Bool = false,
  last_test: TestResult? = none,
  handed_to: Text? = none,
  editor_ids: List<Text> = [],
}

// Whoever has the safeguard now.
pub fn Safeguard.engineer_id(self) -> Text { @handed_to else @author_id }

pub fn Safeguard.is_written_by(self, person_id: Text) -> Bool {
  @author_id == person_id or @editor_ids.has(person_id)
}

// A pass vouches only for the words that its verifier read, so a rewording leaves it waiting for
// another. A failed test stands, or a rewording would bring its promise back.
pub fn Safeguard.status(self, against: Failure) -> Status {
  spec is_current = @last_test?.failure_revision == against.revision
  spec has_passed = @last_test?.outcome == :passed
  claim (result is :verified) == (not @is_withdrawn and has_passed and is_current)
  claim (result is :promised)
    == (not @is_withdrawn and (@last_test is none or (has_passed and not is_current)))

  if @is_withdrawn { return :withdrawn }
  done = @last_test else return :promised
  match done.outcome {
    :passed if done.is_outdated(against) => :promised
    :passed => :verified
    :failed => :failed
  }
}

pub fn Safeguard.is_verified_by(self, against: Failure, person_id: Text) -> Bool {
  @status(against) is :verified and @last_test?.verifier_id == person_id
}

// Who put their name to something, and when.
pub data Signature { account_id: Text, person: Identity, at: Moment }

pub type Ending = revoked | reworded | retired | rescored | limit_changed

// A lead's word that the team will live with a failure as it was then worded and scored, under the
// limit of that day. `likelihood` is the proven one.
pub data Acceptance {
  id: Text,
  reason: Explanation,
  lead: Signature,
  failure_revision: Int,
  seriousness: Level,
  likelihood: Level,
  limit_revision: Int,
  ended: Ending? = none,
}

// Returns none while the acceptance stands. A new limit ends all of a review's acceptances at once,
// so that isn't saved in each.
pub fn Acceptance.ending(self, review: Review) -> Ending? {
  claim (result is none) == (@ended is none and @limit_revision == review.limit_revision)

  if @ended is none and @limit_revision != review.limit_revision { :limit_changed } else { @ended }
}

pub type RequestState = open | lapsed | declined(approver: Signature, reason: Explanation) | signed

// A lead's request that the review be signed as it stands. It's open only until that changes.
pub data SignOffRequest { id: Text, name: Title, lead: Signature, state: RequestState = :open }

// A request that `lead` made, and `approver` signed.
pub data Baseline { name: Title, lead: Signature, approver: Signature }

// A failure's rows as they were signed. Its risk is saved too, so no later scoring can alter it.
pub data FiledFailure {
  number: Int,
  failure: Failure,
  ratings: List<(Text, Rating)>,
  safeguards: List<(SafeguardId, Safeguard)>,
  acceptance: Acceptance?,
  risk: Risk?,
}

// All that a baseline holds. `people` has everyone whose work is in it, by id. One that was signed
// before worksheets had "Reason for retiring" goes without it, since its worksheet can't change.
pub data Snapshot {
  review: Review,
  failures: List<FiledFailure>,
  people: Map<Text, Identity>,
  has_retirement_column: Bool = false,
}

pub type EventKind =
  | settings
  | team
  | listed
  | reworded
  | retired
  | restored
  | rated
  | proposed
  | revised
  | withdrawn
  | passed
  | failed
  | accepted
  | revoked
  | asked
  | declined
  | signed
  | handed_over

// Something that was done, in the words of that day, so that later edits don't alter it. `summary`
// follows a person's name, as in "started the review".
pub data Event { kind: EventKind, summary: Text, detail: Text = "", failure: Int? = none }

pub data Entry { at: Moment, author_id: Text, event: Event }
