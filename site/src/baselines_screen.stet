// A review's baselines, and where it stands on its way to the next.
import locale
import ../../src/approval
import ../../src/baselines
import ../../src/sign_off
import ./baseline_words { title_of }
import ./blockers { Blockers }
import ./form_parts { Field, FormButtons, FormDialog }
import ./links
import ./request_card { RequestCard }
import ./review_layout { ReviewLayout }
import ./who { Who }

view BaselinesScreen(review_id: Text) at "/reviews/{review_id}/baselines" in ReviewLayout {
  live gate = await Server.sign_off.gate(review_id)
  live signers = await Server.approval.signers(review_id)
  live signed = await Server.baselines.list(review_id)
  live is_ready = @gate.readiness.has_failures and @gate.readiness.blockers.is_empty()
  live is_open = @gate.request?.state == :open
  var is_asking = false

  <title>"Baselines"</title>
  <header>
    <hgroup>
      <h1>"Baselines"</h1><p>"The review as it stood each time that it was signed."</p>
    </hgroup>
    if @gate.may_ask {
      <button class.primary={not @is_open} disabled={not @is_ready} on.click={@is_asking = true}>
        "Ask for sign-off"
      </button>
    }
  </header>
  <RequestCard review_id={review_id} gate={@gate} signers={@signers}/>
  if not @gate.readiness.has_failures {
    <p class="alert">"There's nothing to sign until there's a failure that isn't retired."</p>
  } else if not @is_ready {
    <Blockers review_id={review_id} blockers={@gate.readiness.blockers}/>
  } else if not @is_open {
    <p class="alert success">"Nothing stands in the way, so a lead can ask for sign-off."</p>
  }
  <section class="stack">
    <h2>"Signed baselines"</h2>
    if @signed.is_empty() { <p class="empty">"Nothing has been signed yet."</p> }
    <ul class="list baselines">
      for baseline in @signed {
        <li>
          <div>
            <a class="typed" href={links.to_baseline(review_id, baseline.number)}>
              {title_of(baseline)}
            </a>
            <small>
              "Signed by "
              <Who person={baseline.approver}/>
              " · {locale.date_time(baseline.signed_at)}"
            </small>
          </div>
        </li>
      }
    </ul>
  </section>
  if @is_asking {
    <AskForm review_id={review_id} is_replacing={@is_open} on.close={@is_asking = false}/>
  }
}

view AskForm(review_id: Text, is_replacing: Bool, on.close) {
  <FormDialog title="Request for sign-off" on.close={on.close()}>
    <form
      on.submit={
        await Server.sign_off.ask(review_id, form)
        on.close()
      }
    >
      if is_replacing {
        <p class="alert warning">"This replaces the request that's open."</p>
      }
      <p class="muted">
        "Work can go on meanwhile, but the request lapses if anything changes, apart from the team."
      </p>
      <Field
        label="Name of the baseline"
        name="name"
        placeholder="Design freeze"
        required
        autofocus
      />
      <FormButtons submit="Ask" on.cancel={on.close()}/>
    </form>
  </FormDialog>
}
