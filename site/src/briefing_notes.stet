// What an approver has to know before they sign.
import ../../share/codes { failure_code }
import ../../src/briefings { Briefing, OutdatedFailure }
import ./badges { OutdatedCount, Score }
import ./baseline_words { title_of }
import ./differences { Differences }
import ./links
import ./who { Who }

pub view BriefingNotes(review_id: Text, briefing: Briefing) {
  <p class="limit">"The highest acceptable score is " <strong>"{briefing.limit}"</strong>"."</p>
  <div class="stack part accepted">
    <h3>"Accepted over the limit"</h3>
    if briefing.accepted.is_empty() { <p class="muted">"No risk has been accepted."</p> }
    <ul class="list">
      for accepted in briefing.accepted {
        <li>
          <Score risk={accepted.risk} basis={:proven} limit={briefing.limit}/>
          <div>
            <FailureLink review_id={review_id} number={accepted.number} title={accepted.title}/>
            <p class="typed">{accepted.reason}</p>
            <small>"Accepted by " <Who person={accepted.lead}/></small>
          </div>
        </li>
      }
    </ul>
  </div>
  <div class="stack part outdated">
    <h3>"Rated for earlier wording"</h3>
    if briefing.outdated.is_empty() {
      <p class="muted">"Every rating that counts is for its failure's current wording."</p>
    }
    <ul class="list">
      for failure in briefing.outdated {
        <OutdatedRow review_id={review_id} failure={failure} limit={briefing.limit}/>
      }
    </ul>
  </div>
  <div class="stack part retired">
    <h3>"Retired"</h3>
    if briefing.retired.is_empty() { <p class="muted">"No failure has been retired."</p> }
    <ul class="list">
      for retired in briefing.retired {
        <li>
          <div>
            <FailureLink review_id={review_id} number={retired.number} title={retired.title}/>
            <p class="typed">{retired.reason}</p>
          </div>
        </li>
      }
    </ul>
  </div>
  <div class="stack part">
    if briefing.changes is some(changes) {
      <h3>"What changed since {title_of(changes.baseline)}"</h3>
      <Differences review_id={review_id} comparison={changes}/>
    } else {
      <h3>"What changed"</h3>
      <p class="muted">
        "This would be the first baseline, so there's nothing to compare it with."
      </p>
    }
  </div>
}

view OutdatedRow(review_id: Text, failure: OutdatedFailure, limit: Int) {
  <li>
    <Score risk={failure.risk} basis={:proven} limit={limit}/>
    <div>
      <FailureLink review_id={review_id} number={failure.number} title={failure.title}/>
      <p><OutdatedCount outdated={failure.outdated_count} total={failure.rating_count}/></p>
      <p>
        "Its proven score is {failure.risk.score(:proven)}. The current wording's ratings alone would give "
        <strong>"{failure.current_risk.score(:proven)}"</strong>"."
        if failure.current_risk.is_over(limit, :proven) {
          " " <span class="badge danger">"Over the limit"</span>
        }
      </p>
    </div>
  </li>
}

view FailureLink(review_id: Text, number: Int, title: Str) {
  <a class="typed" href={links.to_failure(review_id, number)}>"{failure_code(number)} {title}"</a>
}
