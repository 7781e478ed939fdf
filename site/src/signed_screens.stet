// A baseline, and each of its failures, as they were signed.
import icons { Icon }
import locale
import ../../share/codes { baseline_code, failure_code }
import ../../src/baselines
import ../../src/comparison
import ./baseline_words { title_of }
import ./differences { Differences }
import ./failure_parts { FailureBody, FailureHeading }
import ./failure_table { FailureTable }
import ./ladders { Ladders }
import ./links
import ./review_layout { ReviewLayout }
import ./totals { Totals }
import ./who { Who }

view SignedReviewScreen(
  review_id: Text,
  number: Int,
) at "/reviews/{review_id}/baselines/{number}" in ReviewLayout {
  live signed = await Server.baselines.one(review_id, number)
  live baseline = @signed.baseline
  live settings = @signed.settings

  <title>{title_of(@baseline)}</title>
  <header>
    <hgroup>
      <h1>{title_of(@baseline)}</h1>
      <p>"The review as it was signed."</p>
    </hgroup>
    <a class="button ghost" href="/worksheets/{review_id}/{number}" download>
      <Icon name={icons.download}/>"Download worksheet"
    </a>
    <a class="button" href="/reviews/{review_id}/baselines/{number}/changes">
      "Compare with today"
    </a>
  </header>
  <dl class="card facts signed-facts">
    <div>
      <dt>"Asked for by"</dt>
      <dd><Who person={@baseline.lead}/>" · {locale.date_time(@baseline.asked_at)}"</dd>
    </div>
    <div>
      <dt>"Signed by"</dt>
      <dd><Who person={@baseline.approver}/>" · {locale.date_time(@baseline.signed_at)}"</dd>
    </div>
    <div><dt>"Product"</dt><dd class="typed">{@settings.product}</dd></div>
    <div><dt>"Highest acceptable score"</dt><dd>"{@settings.limit}"</dd></div>
    if not @settings.scope.is_blank() {
      <div class="scope"><dt>"Scope"</dt><dd class="typed">{@settings.scope}</dd></div>
    }
  </dl>
  <Totals ranked={@signed.standings} limit={@settings.limit} baseline={number}/>
  <Ladders
    review_id={review_id}
    failures={@signed.standings.scored}
    limit={@settings.limit}
    baseline={number}
  />
  <section class="stack">
    <h2>"Every failure"</h2>
    <FailureTable
      review_id={review_id}
      failures={@signed.failures}
      limit={@settings.limit}
      baseline={number}
    />
  </section>
}

view SignedFailureScreen(
  review_id: Text,
  number: Int,
  failure: Int,
) at "/reviews/{review_id}/baselines/{number}/failures/{failure}" in ReviewLayout {
  live signed = await Server.baselines.failure(review_id, number, failure)

  <title>"{failure_code(failure)} in {title_of(@signed.baseline)}"</title>
  <FailureHeading review_id={review_id} dossier={@signed.dossier}/>
  <div class="alert as-signed">
    <p class="typed">
      "This is {failure_code(failure)} as it was signed in "
      <a href={links.to_baseline(review_id, number)}>{title_of(@signed.baseline)}</a>
      ", when the limit was {@signed.limit}. "
      <a href={links.to_failure(review_id, failure)}>"See it as it is now"</a>
    </p>
  </div>
  <FailureBody
    review_id={review_id}
    dossier={@signed.dossier}
    limit={@signed.limit}
    baseline={number}
  />
}

view ComparisonScreen(
  review_id: Text,
  number: Int,
) at "/reviews/{review_id}/baselines/{number}/changes" in ReviewLayout {
  live compared = await Server.comparison.with_today(review_id, number)

  <title>"What changed since {baseline_code(number)}"</title>
  <header>
    <hgroup>
      <h1>"What changed since {baseline_code(number)}"</h1>
      <p class="typed">
        <a href={links.to_baseline(review_id, number)}>{title_of(@compared.baseline)}</a>
        ", compared with today."
      </p>
    </hgroup>
  </header>
  <Differences review_id={review_id} comparison={@compared}/>
}
