// A safeguard and its failure, for the dialogs that cover its card.
import ../../share/details { FailureDetails }
import ../../share/scales { Scale }
import ../../src/register { ShownSafeguard }
import ./failure_facts { FailureFacts }
import ./test_report { TestReport }

pub view SafeguardFacts(safeguard: ShownSafeguard, against: FailureDetails) {
  live details = safeguard.details

  <FailureFacts details={against}/>
  <dl class="stack facts">
    if not @details.design.is_blank() {
      <div><dt>"How it works"</dt><dd class="typed">{@details.design}</dd></div>
    }
    <div>
      <dt>"Expected likelihood"</dt><dd>{Scale.likelihood.named(@details.likelihood)}</dd>
    </div>
    <div><dt>"Test"</dt><dd class="typed">{@details.test_plan}</dd></div>
  </dl>
  if safeguard.last_test is some(last_test) { <TestReport report={last_test}/> }
}
