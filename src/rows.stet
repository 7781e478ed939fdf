// The rows that the server saves. state.stet has their tables.
import ../share/details {
  Explanation, FailureDetails, Outcome, RatingDetails, ReviewDetails, SafeguardDetails,
}
import ../share/duties { Duties }
import ../share/scoring { Status }

pub data Review { details: ReviewDetails }

// A person's place on a review's team.
pub data Seat { duties: Duties }

// Anyone can choose any name, so a lead goes by the address, which its owner has confirmed.
pub data JoinRequest { email: Text }

// One way that the product could fail. `revision` goes up each time that it's reworded.
pub data Failure {
  details: FailureDetails,
  author_id: Text,
  revision: Int = 1,
  retired_for: Explanation? = none,
}

pub data Rating { details: RatingDetails, failure_revision: Int }

// A result that was saved without a `failure_revision` is taken to be for the first wording, so
// that it's never credited to later words.
pub data TestResult {
  outcome: Outcome,
  evidence: Explanation,
  verifier_id: Text,
  at: Moment,
  failure_revision: Int = 1,
}

// `revision` goes up with every change, so a screen that's out of date can always be told.
pub data Safeguard {
  details: SafeguardDetails,
  author_id: Text,
  revision: Int = 1,
  is_withdrawn: Bool = false,
  last_test: TestResult? = none,
}

// A pass vouches only for the words that its verifier read, so a rewording leaves it waiting for
// another. A failed test stands, or a rewording would bring its promise back.
pub fn Safeguard.status(self, against: Failure) -> Status {
  spec is_current = @last_test?.failure_revision == against.revision
  spec has_passed = @last_test?.outcome == :passed
  claim (result is :verified) == (not @is_withdrawn and has_passed and is_current)
  claim (result is :promised)
    == (not @is_withdrawn and (@last_test is none or (has_passed and not is_current)))

  if @is_withdrawn { return :withdrawn }
  done = @last_test else return :promised
  match done.outcome {
    :passed if done.failure_revision == against.revision => :verified
    :passed => :promised
    :failed => :failed
  }
}

pub type EventKind =
  | settings
  | team
  | listed
  | reworded
  | retired
  | restored
  | rated
  | proposed
  | revised
  | withdrawn
  | passed
  | failed

// Something that was done, in the words of that day, so that later edits don't alter it. `summary`
// follows a person's name, as in "started the review".
pub data Event { kind: EventKind, summary: Text, detail: Text = "", failure: Int? = none }

pub data Entry { at: Moment, author_id: Text, event: Event }
