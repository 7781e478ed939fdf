// A failure's wording, for its screen and for the dialogs that cover that.
import ../../share/details { FailureDetails }

pub view CauseAndHarm(details: FailureDetails) {
  if details.cause.is_blank() and details.harm.is_blank() { return }
  <dl class="columns facts">
    if not details.cause.is_blank() {
      <div><dt>"Cause"</dt><dd class="typed">{details.cause}</dd></div>
    }
    if not details.harm.is_blank() {
      <div><dt>"Harm"</dt><dd class="typed">{details.harm}</dd></div>
    }
  </dl>
}

// Someone who is stopped by a rewording can read it here, and needn't close their form.
pub view FailureFacts(details: FailureDetails) {
  <dl class="facts">
    <dt>"Failure"</dt>
    <dd class="typed">
      {details.title}
      if not details.component.is_blank() { " · {details.component}" }
    </dd>
  </dl>
  <CauseAndHarm details={details}/>
}
