// The rows that the server saves. state.stet has their tables.
import ../share/details { ReviewDetails }
import ../share/duties { Duties }

pub data Review { details: ReviewDetails }

// A person's place on a review's team.
pub data Seat { duties: Duties }

// Anyone can choose any name, so a lead goes by the address, which its owner has confirmed.
pub data JoinRequest { email: Text }

pub type EventKind = settings | team

// Something that was done, in the words of that day, so that later edits don't alter it. `summary`
// follows a person's name, as in "started the review".
pub data Event { kind: EventKind, summary: Text, detail: Text = "" }

pub data Entry { at: Moment, author_id: Text, event: Event }
