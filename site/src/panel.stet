// What the reviewers think of one failure.
import avatar { Avatar }
import calls
import ../../share/scales { Level, Scale, levels }
import ../../src/register { Dossier, ShownRating }
import ./rating_form { RatingForm }
import ./who { Who }

pub view Panel(review_id: Text, dossier: Dossier) {
  live ratings = dossier.ratings
  live mine = @ratings.first_where(rating => rating.is_mine)
  live decision = calls.deciding_on(dossier.summary.revision)
  var is_rating = false

  <section class="stack">
    <header class="row">
      <h2>"The panel"</h2>
      if dossier.allowed.has(:rate) {
        <button
          class="end"
          class.primary={@mine?.is_outdated else true}
          on.click={@is_rating = true}
        >
          match @mine?.is_outdated {
            none => "Rate this failure"
            some(true) => "Confirm my rating"
            some(false) => "Change my rating"
          }
        </button>
      }
    </header>
    if dossier.summary.risk is some(risk) {
      <Spread
        scale={:seriousness}
        votes={@ratings.map(it => it.details.seriousness)}
        taken={risk.seriousness}
      />
      <Spread
        scale={:likelihood}
        votes={@ratings.map(it => it.details.likelihood)}
        taken={risk.panel_likelihood}
      />
    } else {
      <p class="empty">"No reviewer has rated this yet, so it has no score."</p>
    }
    <ul class="list">
      for rating in @ratings { <RatingRow rating={rating}/> }
    </ul>
    if @is_rating {
      <RatingForm
        review_id={review_id}
        failure={dossier.summary}
        mine={@mine?.details}
        seen={@decision.seen}
        on.close={@is_rating = false}
      />
    }
  </section>
}

// How many reviewers chose each level of a scale, and which level the score takes.
view Spread(scale: Scale, votes: List<Level>, taken: Level) {
  (some(lowest), some(highest)) = (votes.min(), votes.max()) else return

  <figure class="spread">
    <figcaption class="row">
      <strong>{scale.label}</strong>
      <span class="muted">
        if scale is :seriousness { "The highest counts" } else { "The middle counts" }
      </span>
      if highest - lowest >= 2 {
        <span class="badge warning end">"Split from {lowest} to {highest}"</span>
      }
    </figcaption>
    <ol>
      for level in levels {
        count = votes.count(vote => vote == level)
        <li class.taken={level == taken} class.unchosen={count == 0}>
          <span class="level">{scale.named(level)}</span>
          <span class="votes">
            if count == 0 { "–" } else { {count.with_noun("vote", "votes")} }
          </span>
        </li>
      }
    </ol>
  </figure>
}

view RatingRow(rating: ShownRating) {
  live details = rating.details

  <li class="rating">
    <Avatar name={rating.reviewer.name}/>
    <div>
      <p class="row">
        <Who person={rating.reviewer}/>
        <span class="levels end">
          "{Scale.seriousness.named(@details.seriousness)} · {Scale.likelihood.named(@details.likelihood)}"
        </span>
      </p>
      if not @details.reason.is_blank() { <p class="muted typed">{@details.reason}</p> }
      if rating.is_outdated {
        <span class="badge warning">"Rated before it was reworded"</span>
      }
    </div>
  </li>
}
