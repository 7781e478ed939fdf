// Whether the team has accepted a failure's risk, with the buttons that a lead may press.
import calls { Seen }
import locale
import widgets/dialog
import ../../share/codes { Grounds }
import ../../share/scales { Scale }
import ../../src/acceptances
import ../../src/register { Dossier, FailureSummary, ShownAcceptance }
import ../../src/reviews { ShownReview }
import ../../src/rows { Ending }
import ./badges { AcceptedMark }
import ./failure_facts { FailureFacts }
import ./form_parts { FormButtons, FormDialog, LongField }
import ./who { Who }

table why_it_ended(ending: Ending) -> Str {
  :revoked       => "This acceptance was revoked."
  :reworded      => "This acceptance lapsed when the failure was reworded."
  :retired       => "This acceptance lapsed when the failure was retired."
  :rescored      => "This acceptance lapsed when the seriousness or the proven likelihood changed."
  :limit_changed => "This acceptance lapsed when the limit changed."
}

pub view AcceptanceCard(acceptance: ShownAcceptance) {
  <div class="card stack acceptance">
    if acceptance.ending is some(ending) {
      <p class="alert warning">{why_it_ended(ending)}</p>
    } else {
      <p><AcceptedMark/></p>
    }
    <p class="typed" class.muted={acceptance.ending is not none}>{acceptance.reason}</p>
    <small class="muted">
      "Accepted by " <Who person={acceptance.lead}/>" · {locale.date_time(acceptance.at)}"
    </small>
  </div>
}

pub view AcceptanceButtons(review: ShownReview, dossier: Dossier) {
  live failure = dossier.summary
  live is_over = @failure.risk is some(risk) and risk.is_over(review.details.limit, :proven)
  live accepting = calls.deciding_on(Grounds {
    change_count: dossier.change_count,
    limit_revision: review.limit_revision,
  })

  live revoking = calls.deciding_on(Text(dossier.acceptance?.id else ""))
  var is_accepting = false

  action revoke() {
    skip if running

    is_sure = await dialog.confirm(
      "Revoke this acceptance?",
      detail: "The failure will be over the limit again, until it's made safer or accepted anew.",
      accept: "Revoke it",
      is_destructive: true,
    )
    if is_sure {
      await Server.acceptances.revoke(review.id, @failure.number, @revoking.seen)
    }
  }

  if @failure.is_accepted {
    if dossier.allowed.has(:revoke) {
      <div class="row"><button on.click={revoke()}>"Revoke acceptance"</button></div>
    }
  } else if @is_over and dossier.allowed.has(:accept) {
    <div class="row"><button on.click={@is_accepting = true}>"Accept this risk"</button></div>
  }
  if @is_accepting {
    <AcceptForm
      review={review}
      failure={@failure}
      seen={@accepting.seen}
      on.close={@is_accepting = false}
    />
  }
}

view AcceptForm(review: ShownReview, failure: FailureSummary, seen: Seen<Grounds>, on.close) {
  <FormDialog title="Accept this risk?" on.close={on.close()}>
    <form
      on.submit={
        await Server.acceptances.accept(review.id, failure.number, seen, form)
        on.close()
      }
    >
      <FailureFacts details={failure.details}/>
      if failure.risk is some(risk) {
        <dl class="facts">
          <dt>"Proven today"</dt>
          <dd class="at-stake">
            "{Scale.seriousness.named(risk.seriousness)} × {Scale.likelihood.named(risk.proven_likelihood)}"
            " is {risk.score(:proven)}, and the limit is {review.details.limit}"
          </dd>
        </dl>
      }
      <p class="muted">
        "It keeps its scores. Your acceptance lapses if it's reworded or retired, or if its seriousness, its proven likelihood or the limit changes."
      </p>
      <LongField label="Why is this risk acceptable?" name="reason" required autofocus/>
      <FormButtons submit="Accept it" on.cancel={on.close()}/>
    </form>
  </FormDialog>
}
