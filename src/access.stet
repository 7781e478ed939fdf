// Who may see and do what. Queries and mutations get their rows from these functions, and don't
// test the user themselves.
import calls
import server/backend { User }
import server/private_rows { Private, Reader }
import ../share/duties { Duties, Duty }
import ./rows { JoinRequest, Review, Seat }
import ./state { State }

// Someone who is on a review's team. Only `enter` makes one, and a review's private rows can't be
// read without one.
pub check Member { reader: Reader, pub readonly id: Text, pub readonly duties: Duties }

pub fn enter(db: State, user: User, review_id: Str) -> Member {
  claim succeeds == db.seats.has((review_id, user.id))
  claim if succeeds { result.reader.owner == review_id and result.id == user.id }

  seat = db.seats.get((review_id, user.id))
    else fail calls.not_found("There's no such review, or you aren't on its team.")
  Member { reader: private_rows.read_as(review_id), id: user.id, duties: seat.duties }
}

pub fn Member.review_id(self) -> Text { @reader.owner }

// Returns none if the row belongs to another review.
pub fn Member.open<T: Copy + Owned>(self, stored: Private<T>) -> T? { stored.read(@reader) }

pub fn Member.check_duty(self, duty: Duty) {
  if not @duties.has(duty) {
    fail calls.forbidden("Only this review's {duty.name}s can do that, and you aren't one.")
  }
}

// ## Reviews and teams

// The user's seats, newest review first, each with its review's id.
pub fn seats_of(db: State, user: User) -> List<(Text, Seat)> {
  db.seats.all_with_key(it => it.person, user.id).reversed().map(row => (row.key().0, row.value()))
}

pub fn review(db: State, member: Member) -> Review {
  db.reviews.get(member.review_id()) else panic("a review is saved with its first seat")
}

// A review's id can't be guessed, so whoever has it was given its link.
pub fn product_behind_link(db: State, review_id: Str) -> Text {
  db.reviews.get(review_id)?.details.product
    else fail calls.not_found("That link doesn't lead to a review.")
}

// Gives each seat with its person's id.
pub fn team(db: State, member: Member) -> List<(Text, Seat)> {
  db.seats.all().under(member.review_id()).map(row => (row.key().1, row.value()))
}

// Gives each request with its person's id. Only a lead sees them.
pub fn join_requests(db: State, member: Member) -> List<(Text, JoinRequest)> {
  if not member.duties.lead { return [] }
  waiting = db.join_requests.all().under(member.review_id()).to_list()
  waiting.filter_map(((key, stored)) => (key.1, try member.open(stored)))
}

pub fn seat_to_change(db: State, member: Member, person_id: Str) -> Seat {
  member.check_duty(:lead)
  db.seats.get((member.review_id(), person_id))
    else fail calls.not_found("They're no longer on the team.")
}

pub fn Member.check_not_stepping_down(self, person_id: Str) {
  if person_id == @id {
    fail calls.forbidden("A review always needs a lead, so only another lead can relieve you.")
  }
}
