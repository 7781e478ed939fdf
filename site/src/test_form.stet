// The form in which a verifier records a test.
import calls { Seen }
import ../../share/codes { Revisions }
import ../../share/details { FailureDetails, Outcome }
import ../../share/scales { Scale }
import ../../src/register { ShownSafeguard }
import ../../src/verification
import ./failure_facts { FailureFacts }
import ./form_parts { FormButtons, FormDialog }
import ./layout { LongField }
import ./test_report { TestReport }

pub view TestForm(
  review_id: Text,
  safeguard: ShownSafeguard,
  against: FailureDetails,
  seen: Seen<Revisions>,
  on.close,
) {
  live details = safeguard.details

  <FormDialog title="Test of “{@details.title}”" on.close={on.close()}>
    <form
      on.submit={
        await Server.verification.record(review_id, safeguard.id, seen, form)
        on.close()
      }
    >
      <FailureFacts details={against}/>
      <dl class="stack facts">
        if not @details.design.is_blank() {
          <div><dt>"How it works"</dt><dd class="typed">{@details.design}</dd></div>
        }
        <div>
          <dt>"Expected likelihood"</dt><dd>{Scale.likelihood.named(@details.likelihood)}</dd>
        </div>
        <div><dt>"Test"</dt><dd class="typed">{@details.test_plan}</dd></div>
      </dl>
      if safeguard.last_test is some(last_test) { <TestReport report={last_test}/> }
      <fieldset name="outcome" class="choices">
        <legend>"Outcome"</legend>
        <OutcomeChoice outcome={:passed} label="Passed" effect="It will count toward proven risk"/>
        <OutcomeChoice outcome={:failed} label="Failed" effect="It will count in neither ranking"/>
      </fieldset>
      <LongField
        label="Evidence"
        name="evidence"
        placeholder="What you saw, and the report's number"
        required
      />
      <FormButtons submit="Record result" on.cancel={on.close()}/>
    </form>
  </FormDialog>
}

view OutcomeChoice(outcome: Outcome, label: Str, effect: Str) {
  <label class="choice">
    <input type="radio" name="outcome" value={outcome.name} aria-label={label} required/>
    <span>{label}<small>{effect}</small></span>
  </label>
}
