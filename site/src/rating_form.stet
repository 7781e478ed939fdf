// The form in which a reviewer gives, changes or confirms their rating.
import calls
import editing { Draft }
import ../../share/details { RatingDetails }
import ../../src/ratings
import ../../src/register { FailureSummary }
import ./form_parts { FormButtons, FormDialog, LevelPicker }
import ./layout { LongField }

pub view RatingForm(review_id: Text, failure: FailureSummary, mine: RatingDetails?, on.close) {
  live decision = calls.deciding_on(failure.revision)
  var draft = Draft.of(mine)

  <FormDialog title="Rate “{failure.details.title}”" on.close={on.close()}>
    <form
      edits={edit @draft}
      key={failure.number}
      on.submit={
        await Server.ratings.rate(review_id, failure.number, @decision.seen, form)
        on.close()
      }
    >
      <p class="muted">
        "Rate it as if it had none of its safeguards. Those are counted separately."
      </p>
      <div class="form-halves">
        <LevelPicker scale={:seriousness} chosen={edit @draft.seriousness}/>
        <LevelPicker scale={:likelihood} chosen={edit @draft.likelihood}/>
      </div>
      <LongField label="Your reasoning (optional)" value={edit @draft.reason}/>
      <FormButtons submit="Save rating" on.cancel={on.close()}/>
    </form>
  </FormDialog>
}
