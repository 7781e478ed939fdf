// A review's first screen.
import icons { Icon }
import ../../src/reviews
import ./review_forms { SettingsForm }
import ./review_layout { ReviewLayout }

view RankingsScreen(review_id: Text) at "/reviews/{review_id}" in ReviewLayout {
  live review = await Server.reviews.one(review_id)
  var is_editing = false

  <title>{@review.details.product}</title>
  <header>
    <hgroup><h1>{@review.details.product}</h1><p class="typed">{@review.details.scope}</p></hgroup>
    if @review.my_duties.lead {
      <button class="ghost" on.click={@is_editing = true}>
        <Icon name={icons.settings}/>"Settings"
      </button>
    }
  </header>
  if @is_editing {
    <SettingsForm review={@review} on.close={@is_editing = false}/>
  }
}
