// The form in which a verifier records a test.
import calls { Seen }
import ../../share/codes { Revisions }
import ../../share/details { FailureDetails, Outcome }
import ../../src/register { ShownSafeguard }
import ../../src/verification
import ./form_parts { FormButtons, FormDialog, LongField }
import ./safeguard_facts { SafeguardFacts }

pub view TestForm(
  review_id: Text,
  safeguard: ShownSafeguard,
  against: FailureDetails,
  seen: Seen<Revisions>,
  on.close,
) {
  <FormDialog title="Test of “{safeguard.details.title}”" on.close={on.close()}>
    <form
      on.submit={
        await Server.verification.record(review_id, safeguard.id, seen, form)
        on.close()
      }
    >
      <SafeguardFacts safeguard={safeguard} against={against}/>
      <fieldset name="outcome" class="choices">
        <legend>"Outcome"</legend>
        <OutcomeChoice outcome={:passed} label="Passed" effect="It will count toward proven risk"/>
        <OutcomeChoice outcome={:failed} label="Failed" effect="It will count in neither ranking"/>
      </fieldset>
      <LongField
        label="Evidence"
        name="evidence"
        placeholder="What you saw, and the report's number"
        required
      />
      <FormButtons submit="Record result" on.cancel={on.close()}/>
    </form>
  </FormDialog>
}

view OutcomeChoice(outcome: Outcome, label: Str, effect: Str) {
  <label class="choice">
    <input type="radio" name="outcome" value={outcome.name} aria-label={label} required/>
    <span>{label}<small>{effect}</small></span>
  </label>
}
