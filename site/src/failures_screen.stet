// The register: every failure in a review.
import icons { Icon }
import ../../src/register
import ../../src/reviews
import ./failure_forms { NewFailureForm }
import ./failure_table { FailureTable }
import ./review_layout { ReviewLayout }

view FailuresScreen(review_id: Text) at "/reviews/{review_id}/failures" in ReviewLayout {
  live review = await Server.reviews.one(review_id)
  live failures = await Server.register.list(review_id)
  var is_adding = false

  <title>"Failures"</title>
  <header>
    <hgroup>
      <h1>"Failures"</h1><p>"Every way that the team thinks this product could fail."</p>
    </hgroup>
    <a class="button ghost" href="/worksheets/{review_id}" download>
      <Icon name={icons.download}/>"Download worksheet"
    </a>
    if not @review.my_duties.is_empty() {
      <button class="primary" on.click={@is_adding = true}>
        <Icon name={icons.plus}/>"List a failure"
      </button>
    }
  </header>
  <FailureTable review_id={review_id} failures={@failures} limit={@review.details.limit}/>
  if @is_adding {
    <NewFailureForm review_id={review_id} on.close={@is_adding = false}/>
  }
}
