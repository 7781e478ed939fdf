// The forms that describe a review.
import editing { Draft }
import router
import ../../share/details { ReviewDetails }
import ../../src/reviews { ShownReview }
import ./form_parts { Field, FormButtons, FormDialog, LongField }

pub view NewReviewForm(on.close) {
  var draft = Draft<ReviewDetails>.blank()

  <FormDialog title="New review" on.close={on.close()}>
    <form
      edits={edit @draft}
      key={1}
      on.submit={
        id = await Server.reviews.start(form)
        router.push("/reviews/{id}")
      }
    >
      <ReviewFields draft={edit @draft}/>
      <FormButtons submit="Start" on.cancel={on.close()}/>
    </form>
  </FormDialog>
}

pub view SettingsForm(review: ShownReview, on.close) {
  var draft = Draft.of(review.details)

  <FormDialog title="Review settings" on.close={on.close()}>
    <form
      edits={edit @draft}
      key={review.id}
      on.submit={
        await Server.reviews.update(review.id, form)
        on.close()
      }
    >
      <ReviewFields draft={edit @draft}/>
      <FormButtons submit="Save" on.cancel={on.close()}/>
    </form>
  </FormDialog>
}

view ReviewFields(edit draft: Draft<ReviewDetails>) {
  <Field label="Product" value={edit @draft.product} required autofocus/>
  <LongField
    label="Scope (optional)"
    value={edit @draft.scope}
    placeholder="Which version, used where, and by whom"
  />
  <Field label="Highest acceptable score" inputmode="numeric" value={edit @draft.limit} required/>
  <small class="muted">
    "Scores run from 1 to 25. Any that's above this is marked as over the limit."
  </small>
}
