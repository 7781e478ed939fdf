// Starting a review, and finding one's own.
import server/backend { Tx, User }
import ../share/details { ReviewDetails }
import ../share/duties { Duties }
import ./access
import ./rows { Review, Seat }
import ./state { State }

pub data ListedReview { key id: Text, details: ReviewDetails, my_duties: Duties }

export query mine(user: User, db: State) -> List<ListedReview> {
  access.seats_of(db, user).filter_map(((id, seat)) => {
    review = try db.reviews.get(id)
    ListedReview { id, details: review.details, my_duties: seat.duties }
  })
}

export mutation start(user: User, edit db: State, edit tx: Tx, details: ReviewDetails) -> Text {
  review_id = tx.new_id()
  db.reviews.insert(review_id, Review { details })
  db.seats.insert((review_id, user.id), Seat { duties: Duties { lead: true } })
  review_id
}
