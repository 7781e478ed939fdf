// Starting a review, finding one's own, and changing its settings.
import calls { Edit }
import server/backend { Tx, User }
import ../share/details { ReviewDetails }
import ../share/duties { Duties }
import ./access { Member }
import ./agenda
import ./changes
import ./history
import ./rankings
import ./rows { Event, Review, Seat }
import ./state { State }

pub data ShownReview {
  key id: Text,
  details: ReviewDetails,
  limit_revision: Int,
  my_duties: Duties,
}

pub data ListedReview {
  review: ShownReview,
  failure_count: Int,
  over_count: Int,
  accepted_count: Int,
  unrated_count: Int,
  to_do_count: Int,
}

export query mine(user: User, db: State) -> List<ListedReview> {
  access.review_ids(db, user).map(review_id => listed(db, access.enter(db, user, review_id)))
}

export query one(user: User, db: State, review_id: Text) -> ShownReview {
  claim succeeds == db.seats.has((review_id, user.id))

  shown(db, access.enter(db, user, review_id))
}

fn shown(db: State, member: Member) -> ShownReview {
  Review { details, limit_revision } = access.review(db, member)
  ShownReview { id: member.review_id(), details, limit_revision, my_duties: member.duties }
}

fn listed(db: State, member: Member) -> ListedReview {
  (review, ranked) = (shown(db, member), rankings.of_review(db, member))
  ListedReview {
    failure_count: ranked.scored.size + ranked.unrated_count,
    over_count: ranked.scored.count(it => it.risk.is_over(review.details.limit, :proven)),
    accepted_count: ranked.scored.count(it => it.is_accepted),
    unrated_count: ranked.unrated_count,
    to_do_count: agenda.agenda_for(db, member).size,
    review,
  }
}

export mutation start(user: User, edit db: State, edit tx: Tx, details: ReviewDetails) -> Text {
  review_id = tx.new_id()
  db.reviews.insert(review_id, Review { details })
  db.seats.insert((review_id, user.id), Seat { duties: Duties { lead: true } })
  history.record(edit db, edit tx, review_id, event("started the review", details))
  review_id
}

export mutation update(
  user: User,
  edit db: State,
  edit tx: Tx,
  review_id: Text,
  change: Edit<ReviewDetails>,
) -> ReviewDetails {
  member = access.enter(db, user, review_id)
  member.check_duty(:lead)
  saved = access.review(db, member)
  details = change.over(saved.details)
  if details != saved.details {
    limit_revision = saved.limit_revision + if details.limit == saved.details.limit { 0 } else { 1 }
    db.reviews.put(review_id, Review { details, limit_revision })
    changes.record(edit db, edit tx, member, event("changed the settings", details))
  }

  details
}

fn event(summary: Str, details: ReviewDetails) -> Event {
  detail = history.describe([
    ("Product", details.product),
    ("Scope", details.scope),
    ("Highest acceptable score", "{details.limit}"),
  ])
  Event { kind: :settings, summary, detail }
}
