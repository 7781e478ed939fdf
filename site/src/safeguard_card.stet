// One safeguard, with the buttons that the user may press.
import calls
import widgets/dialog
import ../../share/details { FailureDetails }
import ../../share/scales { Level, Scale }
import ../../share/scoring { Risk }
import ../../src/register { ShownSafeguard }
import ../../src/safeguards
import ./badges { StatusBadge }
import ./hand_over_form { HandOverForm }
import ./safeguard_forms { RevisionForm }
import ./test_form { TestForm }
import ./test_report { TestReport }
import ./who { Who }

pub view SafeguardCard(
  review_id: Text,
  safeguard: ShownSafeguard,
  against: FailureDetails,
  risk: Risk,
) {
  live details = safeguard.details

  <article class="card stack safeguard" class.withdrawn={safeguard.status is :withdrawn}>
    <div class="heading">
      <div>
        <h3>{@details.title}</h3>
        <small class="muted">
          "{safeguard.id.code()} · Proposed by " <Who person={safeguard.author}/>
          if safeguard.engineer != safeguard.author {
            " · Now with " <Who person={safeguard.engineer}/>
          }
        </small>
      </div>
      <StatusBadge status={safeguard.status}/>
    </div>
    if not @details.design.is_blank() { <p class="typed">{@details.design}</p> }
    <dl class="stack facts">
      <div>
        <dt>"Expected likelihood"</dt>
        <dd class="expected">{expectation(@details.likelihood, risk)}</dd>
      </div>
      <div><dt>"Test"</dt><dd class="typed">{@details.test_plan}</dd></div>
    </dl>
    if safeguard.last_test is some(last_test) { <TestReport report={last_test}/> }
    if safeguard.is_mine and safeguard.status is :promised {
      <small class="muted">"This is your safeguard, so someone else has to verify it."</small>
    }
    <Actions review_id={review_id} safeguard={safeguard} against={against} risk={risk}/>
  </article>
}

fn expectation(likelihood: Level, risk: Risk) -> Text {
  level = Scale.likelihood.named(likelihood)
  if likelihood >= risk.panel_likelihood { return "{level}, which is no longer below the panel's" }
  "{level}, for a score of {risk.seriousness * likelihood}"
}

view Actions(review_id: Text, safeguard: ShownSafeguard, against: FailureDetails, risk: Risk) {
  live decision = calls.deciding_on(safeguard.revisions)
  live code = safeguard.id.code()
  var is_revising = false
  var is_testing = false
  var is_handing_over = false

  action withdraw() {
    skip if running

    is_sure = await dialog.confirm(
      "Withdraw “{safeguard.details.title}”?",
      detail: "It will stay on record, but count in neither ranking. This can't be undone.",
      accept: "Withdraw it",
      is_destructive: true,
    )
    if is_sure {
      await Server.safeguards.withdraw(review_id, safeguard.id, @decision.seen)
    }
  }

  if not safeguard.allowed.is_empty() {
    <div class="row">
      if safeguard.allowed.has(:verify) {
        <button
          class="small"
          class.primary={safeguard.status is :promised}
          aria-label="Record a test of {@code}"
          on.click={@is_testing = true}
        >
          "Record a test"
        </button>
      }
      if safeguard.allowed.has(:revise) {
        <button class="small" aria-label="Edit {@code}" on.click={@is_revising = true}>
          "Edit"
        </button>
      }
      if safeguard.allowed.has(:hand_over) {
        <button class="small" aria-label="Hand over {@code}" on.click={@is_handing_over = true}>
          "Hand over"
        </button>
      }
      if safeguard.allowed.has(:withdraw) {
        <button class="small ghost" aria-label="Withdraw {@code}" on.click={withdraw()}>
          "Withdraw"
        </button>
      }
    </div>
  }
  if @is_testing {
    <TestForm
      review_id={review_id}
      safeguard={safeguard}
      against={against}
      seen={@decision.seen}
      on.close={@is_testing = false}
    />
  }
  if @is_handing_over {
    <HandOverForm
      review_id={review_id}
      safeguard={safeguard}
      against={against}
      seen={@decision.seen}
      on.close={@is_handing_over = false}
    />
  }
  if @is_revising {
    <RevisionForm
      review_id={review_id}
      safeguard={safeguard}
      risk={risk}
      seen={@decision.seen}
      on.close={@is_revising = false}
    />
  }
}
