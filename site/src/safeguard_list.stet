// The safeguards against one failure.
import icons { Icon }
import ../../share/scoring { Risk }
import ../../src/register { Dossier }
import ./safeguard_card { SafeguardCard }
import ./safeguard_forms { ProposalForm }

pub view SafeguardList(review_id: Text, dossier: Dossier) {
  live risk = dossier.summary.risk
  live can_be_lowered = (@risk?.panel_likelihood else 1) > 1
  var is_proposing = false

  <section class="stack">
    <header class="row">
      <h2>"Safeguards"</h2>
      if dossier.allowed.has(:propose) and @can_be_lowered {
        <button class="end" on.click={@is_proposing = true}>
          <Icon name={icons.plus}/>"Propose a safeguard"
        </button>
      }
    </header>
    if dossier.safeguards.is_empty() { <p class="empty">{why_none(@risk)}</p> }
    if @risk is some(risk) {
      for safeguard in dossier.safeguards key safeguard.id.number {
        <SafeguardCard
          review_id={review_id}
          safeguard={safeguard}
          against={dossier.summary.details}
          risk={risk}
        />
      }
      if @is_proposing {
        <ProposalForm
          review_id={review_id}
          failure={dossier.summary.number}
          risk={risk}
          on.close={@is_proposing = false}
        />
      }
    }
  </section>
}

fn why_none(risk: Risk?) -> Text {
  match risk?.panel_likelihood {
    none => "Safeguards can be proposed once the panel has rated this failure."
    some(1) => "The panel already gives this the lowest likelihood, so no safeguard could lower it."
    else => "No engineer has proposed a safeguard yet."
  }
}
