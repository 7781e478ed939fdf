// A failure's heading and body, for its screen today and in a baseline.
import calls
import icons { Icon }
import ../../share/codes { failure_code }
import ../../src/failures
import ../../src/register { Dossier }
import ./acceptance_card { AcceptanceCard }
import ./badges { OutdatedCount }
import ./failure_facts { CauseAndHarm }
import ./failure_forms { RetireForm, RewordForm }
import ./panel { Panel }
import ./safeguard_list { SafeguardList }
import ./workings { Workings }

// `children` go under the scores and the acceptance.
pub view FailureBody(
  review_id: Text,
  dossier: Dossier,
  limit: Int,
  baseline: Int? = none,
  children: view() = view() {},
) {
  live failure = dossier.summary

  if @failure.retired_for is some(reason) {
    <p class="alert warning typed">
      "This failure is retired, so it's in neither ranking. The reason given: {reason}"
    </p>
  }
  <CauseAndHarm details={@failure.details}/>
  if @failure.outdated_count > 0 {
    <p class="alert warning outdated-count">
      <OutdatedCount outdated={@failure.outdated_count} total={@failure.rating_count}/>
    </p>
  }
  if @failure.risk is some(risk) {
    <Workings risk={risk} limit={limit} baseline={baseline}/>
  }
  if dossier.acceptance is some(acceptance) { <AcceptanceCard acceptance={acceptance}/> }
  children()
  <div class="columns">
    <Panel review_id={review_id} dossier={dossier}/>
    <SafeguardList review_id={review_id} dossier={dossier}/>
  </div>
}

pub view FailureHeading(review_id: Text, dossier: Dossier) {
  live failure = dossier.summary
  live decision = calls.deciding_on(dossier.change_count)
  var is_rewording = false
  var is_retiring = false

  <header>
    <hgroup>
      <h1>{@failure.details.title}</h1>
      <p>
        {failure_code(@failure.number)}
        if not @failure.details.component.is_blank() { " · {@failure.details.component}" }
        " · Listed by {dossier.author}"
      </p>
    </hgroup>
    if dossier.allowed.has(:reword) {
      <button class="ghost" on.click={@is_rewording = true}>
        <Icon name={icons.pencil}/>"Reword"
      </button>
    }
    if dossier.allowed.has(:retire) {
      <button class="ghost" on.click={@is_retiring = true}>
        <Icon name={icons.archive}/>"Retire"
      </button>
    }
    if dossier.allowed.has(:restore) {
      <button on.click={await Server.failures.restore(review_id, @failure.number, @decision.seen)}>
        "Restore"
      </button>
    }
  </header>
  if @is_rewording {
    <RewordForm review_id={review_id} failure={@failure} on.close={@is_rewording = false}/>
  }
  if @is_retiring {
    <RetireForm
      review_id={review_id}
      failure={@failure}
      seen={@decision.seen}
      on.close={@is_retiring = false}
    />
  }
}
