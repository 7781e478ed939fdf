// The rows that the server saves. state.stet has their tables.
import ../share/details { ReviewDetails }
import ../share/duties { Duties }

pub data Review { details: ReviewDetails }

// A person's place on a review's team.
pub data Seat { duties: Duties }

pub type EventKind = settings

// Something that was done, in the words of that day, so that later edits don't alter it. `summary`
// follows a person's name, as in "started the review".
pub data Event { kind: EventKind, summary: Text, detail: Text = "" }

pub data Entry { at: Moment, author_id: Text, event: Event }
