// The two rankings, side by side, with a line between each failure's places in them.
import ../../share/codes { failure_code }
import ../../share/ranking { Scored }
import ../../share/scoring { Basis, Risk }
import ./badges { AcceptedMark, OutdatedMark, Score }
import ./baseline_words { heading_of }
import ./links

pub view Ladders(review_id: Text, failures: List<Scored>, limit: Int, baseline: Int? = none) {
  live proven = ranking.worst_first(failures, :proven)
  live promised = ranking.worst_first(failures, :promised)

  // The failure that the pointer or the focus is on, which is marked on both sides.
  var traced: Int? = none

  <div class="ladders">
    <Ladder
      review_id={review_id}
      baseline={baseline}
      basis={:proven}
      failures={@proven}
      limit={limit}
      traced={edit @traced}
    />
    <Lines proven={@proven} promised={@promised} traced={@traced}/>
    <Ladder
      review_id={review_id}
      baseline={baseline}
      basis={:promised}
      failures={@promised}
      limit={limit}
      traced={edit @traced}
    />
    <p class="key">
      "Each score is seriousness × likelihood. A red square is over the limit, and a dashed outline rests on an untested promise."
    </p>
  </div>
}

view Ladder(
  review_id: Text,
  baseline: Int?,
  basis: Basis,
  failures: List<Scored>,
  limit: Int,
  edit traced: Int?,
) {
  live heading = heading_of(basis, baseline)

  <hgroup class="basis-{basis.name}">
    <h2>{@heading}</h2>
    <p>
      if basis is :proven { "Counts only verified safeguards" } else { "Counts untested ones too" }
    </p>
  </hgroup>
  <ol class="basis-{basis.name}" aria-label={@heading}>
    for failure in failures {
      risk = failure.risk
      <li>
        <a
          href={links.to_failure(review_id, failure.number, baseline: baseline)}
          class.traced={@traced == failure.number}
          on.pointerenter={@traced = failure.number}
          on.pointerleave={@traced = none}
          on.focus={@traced = failure.number}
          on.blur={@traced = none}
        >
          <span class="place">"{ranking.place(failures, risk, basis)}"</span>
          <span class="title">{failure.title}</span>
          <small>
            "{failure_code(failure.number)} · {risk.seriousness} × {risk.likelihood(basis)}"
            <Reduction risk={risk} basis={basis}/>
          </small>
          if failure.is_accepted or failure.is_outdated {
            <span class="marks">
              if failure.is_accepted { <AcceptedMark/> }
              if failure.is_outdated { <OutdatedMark/> }
            </span>
          }
          <Score risk={risk} basis={basis} limit={limit}/>
        </a>
      </li>
    }
  </ol>
}

view Reduction(risk: Risk, basis: Basis) {
  live by_promise = risk.score(:proven) - risk.score(basis)
  live by_proof = risk.score(:panel) - risk.score(:proven)

  <span class="wide-only">
    if @by_promise > 0 {
      " · " <span class="warning">"{@by_promise} lower, untested"</span>
    } else if @by_proof > 0 and basis is :proven {
      " · " <span class="success">"{@by_proof} lower, verified"</span>
    }
  </span>
}

const row_height = 10

// The drawing is stretched to the lists' height, and their rows are all as high as each other.
view Lines(proven: List<Scored>, promised: List<Scored>, traced: Int?) {
  <div class="lines">
    <svg viewBox="0 0 100 {proven.size * row_height}" preserveAspectRatio="none" aria-hidden="true">
      for row, failure in proven {
        other_row = promised.find_where(it => it.number == failure.number) else continue
        (start, end) = (middle_of(row), middle_of(other_row))
        <path
          d="M 0 {start} C 50 {start} 50 {end} 100 {end}"
          class.on-promise={failure.risk.score(:promised) < failure.risk.score(:proven)}
          class.traced={traced == failure.number}
        />
      }
    </svg>
  </div>
}

fn middle_of(row: Int) -> Int { row * row_height + row_height / 2 }
