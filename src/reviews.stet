// Starting a review, finding one's own, and changing its settings.
import calls { Edit }
import server/backend { Tx, User }
import ../share/details { ReviewDetails }
import ../share/duties { Duties }
import ./access
import ./history
import ./rows { Event, Review, Seat }
import ./state { State }

pub data ShownReview { key id: Text, details: ReviewDetails, my_duties: Duties }

export query mine(user: User, db: State) -> List<ShownReview> {
  access.seats_of(db, user).filter_map(((id, seat)) => {
    review = try db.reviews.get(id)
    ShownReview { id, details: review.details, my_duties: seat.duties }
  })
}

export query one(user: User, db: State, review_id: Text) -> ShownReview {
  member = access.enter(db, user, review_id)
  ShownReview {
    id: review_id,
    details: access.review(db, member).details,
    my_duties: member.duties,
  }
}

export mutation start(user: User, edit db: State, edit tx: Tx, details: ReviewDetails) -> Text {
  review_id = tx.new_id()
  db.reviews.insert(review_id, Review { details })
  db.seats.insert((review_id, user.id), Seat { duties: Duties { lead: true } })
  history.record(edit db, edit tx, review_id, event("started the review", details))
  review_id
}

export mutation update(
  user: User,
  edit db: State,
  edit tx: Tx,
  review_id: Text,
  change: Edit<ReviewDetails>,
) -> ReviewDetails {
  member = access.enter(db, user, review_id)
  member.check_duty(:lead)
  saved = access.review(db, member)
  details = change.over(saved.details)
  if details != saved.details {
    db.reviews.put(review_id, Review { details })
    history.record(edit db, edit tx, review_id, event("changed the settings", details))
  }

  details
}

fn event(summary: Str, details: ReviewDetails) -> Event {
  detail = history.describe([
    ("Product", details.product),
    ("Scope", details.scope),
    ("Highest acceptable score", "{details.limit}"),
  ])
  Event { kind: :settings, summary, detail }
}
