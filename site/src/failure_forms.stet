// The forms that list, reword and retire a failure.
import calls { Seen }
import editing { Draft }
import router
import ../../share/details { FailureDetails }
import ../../src/failures
import ../../src/register { FailureSummary }
import ./form_parts { Field, FormButtons, FormDialog, LongField }
import ./links

pub view NewFailureForm(review_id: Text, on.close) {
  var draft = Draft<FailureDetails>.blank()

  <FormDialog title="New failure" on.close={on.close()}>
    <form
      edits={edit @draft}
      key={review_id}
      on.submit={
        number = await Server.failures.add(review_id, form)
        router.push(links.to_failure(review_id, number))
      }
    >
      <FailureFields draft={edit @draft}/>
      <FormButtons submit="Add" on.cancel={on.close()}/>
    </form>
  </FormDialog>
}

pub view RewordForm(review_id: Text, failure: FailureSummary, on.close) {
  var draft = Draft.of(failure.details)

  <FormDialog title="Reword this failure" on.close={on.close()}>
    <form
      edits={edit @draft}
      key={failure.number}
      on.submit={
        await Server.failures.reword(review_id, failure.number, form)
        on.close()
      }
    >
      <p class="muted">
        "Its ratings and safeguards stay, but any that's verified will have to be verified again. If you mean a different failure, list a new one."
      </p>
      <FailureFields draft={edit @draft}/>
      <FormButtons submit="Save" on.cancel={on.close()}/>
    </form>
  </FormDialog>
}

view FailureFields(edit draft: Draft<FailureDetails>) {
  <Field label="What could fail?" value={edit @draft.title} required autofocus/>
  <Field label="Part of the product (optional)" value={edit @draft.component}/>
  <LongField
    label="Cause (optional)"
    value={edit @draft.cause}
    placeholder="How it would come about"
  />
  <LongField
    label="Harm (optional)"
    value={edit @draft.harm}
    placeholder="What it would do to a patient or a user"
  />
}

pub view RetireForm(review_id: Text, failure: FailureSummary, seen: Seen<Int>, on.close) {
  <FormDialog title="Retire “{failure.details.title}”?" on.close={on.close()}>
    <form
      on.submit={
        await Server.failures.retire(review_id, failure.number, seen, form)
        on.close()
      }
    >
      <p class="muted">"It leaves both rankings, and stays in the register with your reason."</p>
      <LongField label="Why does it no longer apply?" name="reason" required autofocus/>
      <FormButtons submit="Retire it" on.cancel={on.close()}/>
    </form>
  </FormDialog>
}
