// What's saved under a key, for claims to speak of. These read the tables for themselves, and share
// no code with access.stet, so a slip there can't hide in a claim.
import server/private_rows { Private }
import ../share/codes { SafeguardId }
import ./rows { Failure, Rating, Safeguard }
import ./state { State }

pub spec fn failure(db: State, review_id: Text, number: Int) -> Failure? {
  inside(try db.failures.row((review_id, number)))
}

pub spec fn rating(db: State, review_id: Text, number: Int, reviewer_id: Text) -> Rating? {
  inside(try db.ratings.row((review_id, number, reviewer_id)))
}

pub spec fn safeguard(db: State, review_id: Text, id: SafeguardId) -> Safeguard? {
  inside(try db.safeguards.row((review_id, id.failure, id.number)))
}

pub spec fn has_lead(db: State, review_id: Text) -> Bool {
  // This lets a proof go from the seat of the lead who made a change.
  claim every key: (Text, Text) {
    if key.0 == review_id and db.seats.row(key)?.duties.lead == true { result }
  }

  any (key, seat) in db.seats.entries() { key.0 == review_id and seat.duties.lead }
}

pub spec fn every_review_has_lead(db: State) -> Bool {
  every review_id: Text {
    if db.reviews.row(review_id) is not none { has_lead(db, review_id) }
  }
}

spec fn inside<T: Copy + Owned>(stored: Private<T>) -> T {
  stored.read(private_rows.read_as(stored.owner)) else never
}
