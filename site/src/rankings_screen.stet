// A review's first screen, which sets what's proven beside what's promised.
import icons { Icon }
import ../../src/rankings
import ../../src/reviews
import ./ladders { Ladders }
import ./review_forms { SettingsForm }
import ./review_layout { ReviewLayout }
import ./risk_map { RiskMaps }
import ./totals { Totals }

view RankingsScreen(review_id: Text) at "/reviews/{review_id}" in ReviewLayout {
  live review = await Server.reviews.one(review_id)
  live ranked = await Server.rankings.standings(review_id)
  live limit = @review.details.limit
  var is_editing = false

  <title>{@review.details.product}</title>
  <header>
    <hgroup><h1>{@review.details.product}</h1><p class="typed">{@review.details.scope}</p></hgroup>
    if @review.my_duties.lead {
      <button class="ghost" on.click={@is_editing = true}>
        <Icon name={icons.settings}/>"Settings"
      </button>
    }
  </header>
  <Totals ranked={@ranked} limit={@limit}/>
  if @ranked.scored.is_empty() {
    <div class="empty">
      <p>"The rankings will appear here once a reviewer has rated a failure."</p>
      <div class="row">
        <a class="button" href="/reviews/{review_id}/team">"Gather the team"</a>
        <a class="button primary" href="/reviews/{review_id}/failures">"Go to the failures"</a>
      </div>
    </div>
  } else {
    <Ladders review_id={review_id} failures={@ranked.scored} limit={@limit}/>
    <RiskMaps review_id={review_id} failures={@ranked.scored} limit={@limit}/>
  }
  if @is_editing {
    <SettingsForm review={@review} on.close={@is_editing = false}/>
  }
}
