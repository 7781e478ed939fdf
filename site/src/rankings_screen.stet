// A review's first screen, which sets what's proven beside what's promised.
import icons { Icon }
import ../../src/rankings { Rankings }
import ../../src/reviews
import ./ladders { Ladders }
import ./review_forms { SettingsForm }
import ./review_layout { ReviewLayout }
import ./risk_map { RiskMaps }

view RankingsScreen(review_id: Text) at "/reviews/{review_id}" in ReviewLayout {
  live review = await Server.reviews.one(review_id)
  live ranked = await Server.rankings.standings(review_id)
  live limit = @review.details.limit
  var is_editing = false

  <title>{@review.details.product}</title>
  <header>
    <hgroup><h1>{@review.details.product}</h1><p class="typed">{@review.details.scope}</p></hgroup>
    if @review.my_duties.lead {
      <button class="ghost" on.click={@is_editing = true}>
        <Icon name={icons.settings}/>"Settings"
      </button>
    }
  </header>
  <Totals ranked={@ranked} limit={@limit}/>
  if @ranked.scored.is_empty() {
    <div class="empty">
      <p>"The rankings will appear here once a reviewer has rated a failure."</p>
      <div class="row">
        <a class="button" href="/reviews/{review_id}/team">"Gather the team"</a>
        <a class="button primary" href="/reviews/{review_id}/failures">"Go to the failures"</a>
      </div>
    </div>
  } else {
    <Ladders review_id={review_id} failures={@ranked.scored} limit={@limit}/>
    <RiskMaps review_id={review_id} failures={@ranked.scored} limit={@limit}/>
  }
  if @is_editing {
    <SettingsForm review={@review} on.close={@is_editing = false}/>
  }
}

pub view Totals(ranked: Rankings, limit: Int, is_signed: Bool = false) {
  live over_today = ranked.scored.count(failure => failure.risk.is_over(limit, :proven))
  live over_anyway = ranked.scored.count(failure => failure.risk.is_over(limit, :promised))

  <dl class="stats">
    <div>
      <dt>
        "Over the limit of {limit} " if is_signed { "at signing" } else { "today" }
      </dt>
      <dd class.danger={@over_today > 0}>"{@over_today}"</dd>
      <dd>"{ranked.scored.count(failure => failure.is_accepted)} accepted"</dd>
    </div>
    <div><dt>"Over even if promises hold"</dt><dd>"{@over_anyway}"</dd></div>
    <div><dt>"Safeguards awaiting a test"</dt><dd>"{ranked.untested_count}"</dd></div>
    <div><dt>"Failures not yet rated"</dt><dd>"{ranked.unrated_count}"</dd></div>
  </dl>
}
