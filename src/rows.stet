// The rows that the server saves. state.stet has their tables.
import ../share/details { ReviewDetails }
import ../share/duties { Duties }

pub data Review { details: ReviewDetails }

// A person's place on a review's team.
pub data Seat { duties: Duties }
