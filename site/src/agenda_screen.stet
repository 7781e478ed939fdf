// What the review is waiting for from the user.
import ../../src/agenda { Job, Need }
import ../../src/reviews
import ./badges { Score }
import ./links
import ./review_layout { ReviewLayout }

table heading(need: Need) -> Str {
  :verify  => "Test these safeguards"
  :rate    => "Rate these failures"
  :confirm => "Confirm your ratings of these reworded failures"
  :rework  => "Edit or withdraw these safeguards, whose tests failed"
  :propose => "Find safeguards for these, which no promise brings within the limit"
}

view AgendaScreen(review_id: Text) at "/reviews/{review_id}/to-do" in ReviewLayout {
  live review = await Server.reviews.one(review_id)
  live mine = await Server.agenda.mine(review_id)

  <title>"To do"</title>
  <header>
    <hgroup><h1>"To do"</h1><p>"What this review needs from you, riskiest first."</p></hgroup>
  </header>
  if @mine.size == 0 { <p class="empty">"Nothing is waiting for you."</p> }
  if @mine.sign_off is some(name) {
    <section class="stack">
      <h2>"Sign or decline this request"</h2>
      <ul class="list"><li><a href="/reviews/{review_id}/baselines">{name}</a></li></ul>
    </section>
  }
  if not @mine.applicants.is_empty() {
    <section class="stack">
      <h2>"Answer these people"</h2>
      <ul class="list">
        for i, name in @mine.applicants key i {
          <li><a href="/reviews/{review_id}/team">"{name} has asked to join"</a></li>
        }
      </ul>
    </section>
  }
  for need in Need.all {
    <Jobs
      review_id={review_id}
      need={need}
      limit={@review.details.limit}
      jobs={@mine.jobs.filter(job => job.need == need)}
    />
  }
}

view Jobs(review_id: Text, need: Need, limit: Int, jobs: List<Job>) {
  if jobs.is_empty() { return }
  <section class="stack">
    <h2>{heading(need)}</h2>
    <ul class="list">
      for job in jobs key job.code {
        <li>
          if job.risk is some(risk) {
            <Score risk={risk} basis={:proven} limit={limit}/>
          } else {
            <span class="unrated" role="img" aria-label="Not rated">"?"</span>
          }
          <div>
            <a href={links.to_failure(review_id, job.failure)}>{job.title}</a>
            <small>
              {job.code} if need is :verify | :rework { " · Against “{job.failure_title}”" }
            </small>
          </div>
        </li>
      }
    </ul>
  </section>
}
