// A review's latest request for sign-off, with the buttons that an approver may press.
import calls { Seen }
import locale
import widgets/dialog
import ../../src/account { Identity }
import ../../src/approval
import ../../src/sign_off { Gate }
import ./briefing_notes { BriefingNotes }
import ./form_parts { FormButtons, FormDialog, LongField }
import ./who { Who }

// Draw this even while no request is open, or a new one could pass for the one that was read.
pub view RequestCard(review_id: Text, gate: Gate, signers: List<Identity>) {
  live decision = calls.deciding_on(Text(gate.request?.id else ""))
  live outdated = gate.briefing?.outdated.map(it => it.number) else []
  var is_declining = false

  action sign(name: Text) {
    skip if running

    is_sure = await dialog.confirm(
      "Sign “{name}”?",
      detail: "The review as it stands will be saved as a baseline, with your name and address. This can't be undone.",
      accept: "Sign it",
    )
    if is_sure {
      _ = await Server.approval.sign(review_id, @decision.seen, shown_outdated: @outdated)
    }
  }

  request = gate.request else return

  match request.state {
    :open => <article class="card stack request">
      <hgroup>
        <h2>"“{request.name}” is waiting for a signature"</h2>
        <p>"Asked for by " <Who person={request.lead}/>" · {locale.date_time(request.at)}"</p>
      </hgroup>
      if gate.briefing is some(briefing) {
        <BriefingNotes review_id={review_id} briefing={briefing}/>
      }
      <Signers signers={signers}/>
      if gate.may_answer {
        <div class="row">
          <button class="primary" on.click={sign(request.name)}>"Sign"</button>
          <button on.click={@is_declining = true}>"Decline"</button>
        </div>
      }
    </article>
    :lapsed => <p class="alert warning typed">
      "The request to sign “{request.name}” has lapsed, since the review changed after it was made."
    </p>
    :declined(approver, reason) => <div class="alert warning">
      <p class="typed">
        <Who person={approver.person}/>
        " declined to sign “{request.name}”. The reason given: {reason}"
      </p>
    </div>
    :signed => {}
  }
  if @is_declining {
    <DeclineForm
      review_id={review_id}
      name={request.name}
      seen={@decision.seen}
      on.close={@is_declining = false}
    />
  }
}

view Signers(signers: List<Identity>) {
  if signers.is_empty() {
    <p class="alert warning signers">
      "Nobody may sign this. It takes an approver who didn't ask for it, and who accepted none of its risks."
    </p>
  } else {
    <p class="signers">
      "It can be signed by "
      for i, signer in signers key signer.email {
        if i > 0 { " or " }
        <Who person={signer}/>
      }
    </p>
  }
}

view DeclineForm(review_id: Text, name: Text, seen: Seen<Text>, on.close) {
  <FormDialog title="Decline to sign “{name}”?" on.close={on.close()}>
    <form
      on.submit={
        await Server.approval.decline(review_id, seen, form)
        on.close()
      }
    >
      <p class="muted">"The whole team will see your reason, and a lead can ask again."</p>
      <LongField label="Why are you declining?" name="reason" required autofocus/>
      <FormButtons submit="Decline it" on.cancel={on.close()}/>
    </form>
  </FormDialog>
}
