// The reviews whose teams the user is on.
import icons { Icon }
import ../../src/reviews { ListedReview }
import ./badges { DutyBadges }
import ./layout { HomeLayout }
import ./review_forms { NewReviewForm }

view HomeScreen() at "/" in HomeLayout {
  live mine = await Server.reviews.mine()
  var is_starting = false

  <title>"Your reviews"</title>
  <header>
    <h1>"Your reviews"</h1>
    <button class="primary" on.click={@is_starting = true}>
      <Icon name={icons.plus}/>"Start a review"
    </button>
  </header>
  if @mine.is_empty() {
    <p class="empty">
      "Start a review of your product, or ask a colleague for the link to join theirs."
    </p>
  }
  <div class="review-cards">
    for listed in @mine key listed.review.id { <ReviewCard listed={listed}/> }
  </div>
  if @is_starting { <NewReviewForm on.close={@is_starting = false}/> }
}

view ReviewCard(listed: ListedReview) {
  live review = listed.review

  <article class="card stack review-card">
    <h2><a href="/reviews/{@review.id}">{@review.details.product}</a></h2>
    <p class="muted scope">{@review.details.scope}</p>
    <p class="row">
      if listed.over_count > 0 {
        <span class="status danger">"{listed.over_count} over the limit"</span>
      }
      if listed.accepted_count > 0 {
        <span class="status">"{listed.accepted_count} accepted"</span>
      }
      if listed.unrated_count > 0 {
        <span class="status">"{listed.unrated_count} not rated"</span>
      }
      if listed.to_do_count > 0 {
        <span class="status primary">"{listed.to_do_count} for you to do"</span>
      }
    </p>
    <div class="row foot">
      <DutyBadges duties={@review.my_duties}/>
      <small class="muted end">{listed.failure_count.with_noun("failure", "failures")}</small>
    </div>
  </article>
}
