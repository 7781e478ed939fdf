// The form in which a reviewer gives, changes or confirms their rating.
import calls { Seen }
import editing { Draft }
import ../../share/details { RatingDetails }
import ../../src/ratings
import ../../src/register { FailureSummary }
import ./failure_facts { FailureFacts }
import ./form_parts { FormButtons, FormDialog, LevelPicker, LongField }

pub view RatingForm(
  review_id: Text,
  failure: FailureSummary,
  mine: RatingDetails?,
  seen: Seen<Int>,
  on.close,
) {
  var draft = Draft.of(mine)

  <FormDialog title="Your rating" on.close={on.close()}>
    <form
      edits={edit @draft}
      key={failure.number}
      on.submit={
        await Server.ratings.rate(review_id, failure.number, seen, form)
        on.close()
      }
    >
      <FailureFacts details={failure.details}/>
      <p class="muted">
        "Rate it as if it had none of its safeguards. Those are counted separately."
      </p>
      <div class="form-halves">
        <LevelPicker scale={:seriousness} chosen={edit @draft.seriousness}/>
        <LevelPicker scale={:likelihood} chosen={edit @draft.likelihood}/>
      </div>
      <LongField label="Your reasoning (optional)" value={edit @draft.reason}/>
      <FormButtons submit="Save rating" on.cancel={on.close()}/>
    </form>
  </FormDialog>
}
