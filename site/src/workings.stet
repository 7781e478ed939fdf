// A failure's three scores, and how each was worked out.
import ../../share/scales { Scale }
import ../../share/scoring { Basis, Risk }
import ./badges { Score }
import ./baseline_words { heading_of }

pub view Workings(risk: Risk, limit: Int, baseline: Int?) {
  <ol class="workings">
    for basis in Basis.all {
      <li class="card basis-{basis.name}">
        <Score risk={risk} basis={basis} limit={limit}/>
        <div>
          <h2>{heading_of(basis, baseline)}</h2>
          <p class="formula">
            "{Scale.seriousness.named(risk.seriousness)} × {Scale.likelihood.named(risk.likelihood(basis))}"
          </p>
          <small class="muted">{explanation(risk, basis)}</small>
        </div>
      </li>
    }
  </ol>
}

fn explanation(risk: Risk, basis: Basis) -> Text {
  match basis {
    :panel => "Before any safeguard"
    :proven if risk.proven_likelihood < risk.panel_likelihood => "Lowered by a verified safeguard"
    :proven => "Nothing verified lowers it"
    :promised if risk.promised_likelihood < risk.proven_likelihood =>
      "Rests on an untested safeguard"
    :promised => "No promise lowers it further"
  }
}
