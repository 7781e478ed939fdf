// A review's latest request for sign-off.
import locale
import ../../src/sign_off { Gate }
import ./who { Who }

pub view RequestCard(gate: Gate) {
  request = gate.request else return
  match request.state {
    :open => <article class="card stack request">
      <hgroup>
        <h2>"“{request.name}” is waiting for a signature"</h2>
        <p>"Asked for by " <Who person={request.lead}/>" · {locale.date_time(request.at)}"</p>
      </hgroup>
    </article>
    :lapsed => <p class="alert warning typed">
      "The request to sign “{request.name}” has lapsed, since the review changed after it was made."
    </p>
    :declined(approver, reason) => <div class="alert warning">
      <p class="typed">
        <Who person={approver.person}/>" declined to sign “{request.name}”. The reason given: {reason}"
      </p>
    </div>
    :signed => {}
  }
}
