// The forms in which an engineer describes a safeguard.
import calls { Seen }
import editing { Draft }
import ../../share/codes { Revisions }
import ../../share/details { SafeguardDetails }
import ../../share/scoring { Risk }
import ../../src/register { ShownSafeguard }
import ../../src/safeguards
import ./form_parts { Field, FormButtons, FormDialog, LevelPicker, LongField }
import ./test_report { TestReport }

pub view ProposalForm(review_id: Text, failure: Int, risk: Risk, on.close) {
  var draft = Draft<SafeguardDetails>.blank()

  <FormDialog title="New safeguard" on.close={on.close()}>
    <form
      edits={edit @draft}
      key={failure}
      on.submit={
        _ = await Server.safeguards.propose(review_id, failure, form)
        on.close()
      }
    >
      <SafeguardFields draft={edit @draft} risk={risk}/>
      <FormButtons submit="Propose" on.cancel={on.close()}/>
    </form>
  </FormDialog>
}

pub view RevisionForm(
  review_id: Text,
  safeguard: ShownSafeguard,
  risk: Risk,
  seen: Seen<Revisions>,
  on.close,
) {
  var draft = Draft.of(safeguard.details)

  <FormDialog title="Edit this safeguard" on.close={on.close()}>
    <form
      edits={edit @draft}
      key={safeguard.id.number}
      on.submit={
        await Server.safeguards.revise(review_id, safeguard.id, seen, form)
        on.close()
      }
    >
      if safeguard.status is :verified {
        <p class="alert warning">
          "Any change cancels its verification, and it will have to be tested again."
        </p>
      }
      if safeguard.status is :failed {
        <p class="alert warning">
          "Its test failed. Any change cancels that result, and it will count as a promise again."
        </p>
      }
      if safeguard.last_test is some(last_test) { <TestReport report={last_test}/> }
      <SafeguardFields draft={edit @draft} risk={risk}/>
      <FormButtons submit="Save" on.cancel={on.close()}/>
    </form>
  </FormDialog>
}

view SafeguardFields(edit draft: Draft<SafeguardDetails>, risk: Risk) {
  <Field label="Safeguard" value={edit @draft.title} required autofocus/>
  <div class="form-halves">
    <div class="stack">
      <LongField label="How it works (optional)" value={edit @draft.design}/>
      <LongField
        label="Test that would prove it"
        value={edit @draft.test_plan}
        placeholder="What to do, and what counts as a pass"
        required
      />
    </div>
    <LevelPicker
      label="Expected likelihood"
      scale={:likelihood}
      chosen={edit @draft.likelihood}
      below={risk.panel_likelihood}
    />
  </div>
  <small class="muted">
    "It has to be below the panel's likelihood of {risk.panel_likelihood}. Seriousness stays at {risk.seriousness}."
  </small>
}
