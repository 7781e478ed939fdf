// The usual chart of seriousness against likelihood, drawn once for each ranking.
import ../../share/codes { failure_code }
import ../../share/ranking { Scored }
import ../../share/scales { Level, Scale, levels }
import ../../share/scoring { Basis }
import ./links

pub view RiskMaps(review_id: Text, failures: List<Scored>, limit: Int) {
  <section class="stack">
    <hgroup>
      <h2>"Risk map"</h2>
      <p>
        "A safeguard can move a failure down, but never to the left. Hatched squares are over the limit."
      </p>
    </hgroup>
    <div class="maps">
      <RiskMap review_id={review_id} basis={:proven} failures={failures} limit={limit}/>
      <RiskMap review_id={review_id} basis={:promised} failures={failures} limit={limit}/>
    </div>
  </section>
}

view RiskMap(review_id: Text, basis: Basis, failures: List<Scored>, limit: Int) {
  <figure class="map-{basis.name}">
    <figcaption>{basis.label}</figcaption>
    <span class="axis upright">"Likelihood"</span>
    for likelihood in levels.reversed() {
      <span class="tick" data-tip={Scale.likelihood.word(likelihood)}>"{likelihood}"</span>
      for seriousness in levels {
        <div
          class="square"
          class.too-high={seriousness * likelihood > limit}
          role="group"
          aria-label="Seriousness {seriousness}, likelihood {likelihood}"
        >
          for failure in in_square(failures, basis, seriousness, likelihood) {
            <a
              href={links.to_failure(review_id, failure.number)}
              class.on-promise={likelihood < failure.risk.proven_likelihood}
              data-tip={failure.title}
            >
              {failure_code(failure.number)}
            </a>
          }
        </div>
      }
    }
    <span class="corner"></span>
    for seriousness in levels {
      <span class="tick" data-tip={Scale.seriousness.word(seriousness)}>"{seriousness}"</span>
    }
    <span class="axis across">"Seriousness"</span>
  </figure>
}

fn in_square(
  failures: [Scored],
  basis: Basis,
  seriousness: Level,
  likelihood: Level,
) -> List<Scored> {
  failures.filter(
    it => it.risk.seriousness == seriousness and it.risk.likelihood(basis) == likelihood
  )
}
