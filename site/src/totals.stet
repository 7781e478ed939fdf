// The counts above a review's rankings, today's or a baseline's.
import ../../src/rankings { Rankings }
import ./baseline_words { as_of }

pub view Totals(ranked: Rankings, limit: Int, baseline: Int? = none) {
  live over_today = ranked.scored.count(failure => failure.risk.is_over(limit, :proven))
  live over_anyway = ranked.scored.count(failure => failure.risk.is_over(limit, :promised))

  <dl class="stats">
    <div>
      <dt>"Over the limit of {limit} {as_of(baseline)}"</dt>
      <dd class.danger={@over_today > 0}>"{@over_today}"</dd>
      <dd>"{ranked.scored.count(failure => failure.is_accepted)} accepted"</dd>
    </div>
    <div><dt>"Over even if promises hold"</dt><dd>"{@over_anyway}"</dd></div>
    <div><dt>"Safeguards awaiting a test"</dt><dd>"{ranked.untested_count}"</dd></div>
    <div><dt>"Failures not yet rated"</dt><dd>"{ranked.unrated_count}"</dd></div>
  </dl>
}
