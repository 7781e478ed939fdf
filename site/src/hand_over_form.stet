// The form in which a lead gives a safeguard to another engineer.
import calls { Seen }
import ../../share/codes { Revisions }
import ../../share/details { FailureDetails }
import ../../src/account { Identity }
import ../../src/register { ShownSafeguard }
import ../../src/safeguards
import ../../src/team { Teammate }
import ./form_parts { FormButtons, FormDialog }
import ./safeguard_facts { SafeguardFacts }
import ./who { Who }

pub view HandOverForm(
  review_id: Text,
  safeguard: ShownSafeguard,
  against: FailureDetails,
  seen: Seen<Revisions>,
  on.close,
) {
  live roster = Server.team.roster(review_id)

  <FormDialog title="Hand over “{safeguard.details.title}”" on.close={on.close()}>
    <form
      on.submit={
        await Server.safeguards.hand_over(review_id, safeguard.id, seen, form)
        on.close()
      }
    >
      <SafeguardFacts safeguard={safeguard} against={against}/>
      <p class="holder">"It's now with " <Who person={safeguard.engineer}/></p>
      <fieldset name="engineer_id" class="choices">
        <legend>"New engineer"</legend>
        if @roster is some(roster) {
          <Successors teammates={roster.team.filter(it => may_take(it, safeguard))}/>
        }
      </fieldset>
      if verifier_of(safeguard) is some(verifier) {
        <p class="barred">
          <Who person={verifier}/>
          " passed its test, and so can't have it while that pass verifies it."
        </p>
      }
      <small class="muted">
        "It keeps its words and its latest result. Its new engineer can't verify it, and nor can anyone who proposed or edited it. Any open request for sign-off will lapse."
      </small>
      <FormButtons submit="Hand it over" on.cancel={on.close()}/>
    </form>
  </FormDialog>
}

// This only shortens the list, since the server tests whoever is chosen.
fn may_take(teammate: Teammate, safeguard: ShownSafeguard) -> Bool {
  teammate.duties.engineer
    and not teammate.is_disabled
    and teammate.email != safeguard.engineer.email
    and teammate.email != verifier_of(safeguard)?.email
}

fn verifier_of(safeguard: ShownSafeguard) -> Identity? {
  if safeguard.status is :verified { safeguard.last_test?.verifier } else { none }
}

view Successors(teammates: List<Teammate>) {
  if teammates.is_empty() {
    <p class="alert warning">
      "No other engineer can take it. Give a teammate that duty on the Team screen."
    </p>
  }
  for teammate in teammates {
    <label class="choice">
      <input type="radio" name="engineer_id" value={teammate.id} required/>
      <Who person={Identity { name: teammate.name, email: teammate.email }}/>
    </label>
  }
}
