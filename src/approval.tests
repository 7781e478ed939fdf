import sim
import tasks
import server/scenarios { TestClient }
import ../share/duties { Duties }
import ./account { signed_in }
import ./crew { Crew, ready_crew, stuck_crew }
import ./main { play }
import ./team

with scenarios

const lead_and_approver = Duties { lead: true, approver: true }

fn signers_of(crew: Crew) -> List<Text> {
  crew.rosa.send(Server.approval.signers(crew.id)).map(person => person.email).sorted()
}

fn answers(crew: Crew) -> List<Text> {
  crew.rosa.send(Server.history.list(crew.id, none)).entries
    .filter(it => it.event.kind is :signed | :declined)
    .map(it => "{it.author.email} {it.event.summary} ({it.event.detail})")
}

// Lena and Lee are both leads and approvers. Lee has accepted F1, and Lena has asked.
fn deadlock() -> (Crew, TestClient) {
  crew = stuck_crew()
  crew.assign("Lena", lead_and_approver)
  lee = crew.add("Lee", lead_and_approver)
  crew.rate(crew.rosa, 3, 2, 2)
  lee.send(crew.accepting(1))
  crew.ask()
  (crew, lee)
}

test "nobody answers their own request, or for a risk that they accepted" {
  play(() => {
    (crew, lee) = deadlock()
    expect signers_of(crew).is_empty()
    for person in [copy crew.lena, copy lee, copy crew.vera] {
      expect person.send(crew.signing()) fails e and e.kind is :forbidden
      expect person.send(crew.declining("No")) fails e and e.kind is :forbidden
    }

    expect signed_in("admin").send(crew.signing()) fails e and e.kind is :not_found

    // An acceptance that no longer stands holds nobody back.
    lee.send(crew.revoking(1))
    crew.verify(crew.propose(1, 1), :passed)
    crew.ask()
    expect signers_of(crew) == ["lee@example.com"] and lee.send(crew.signing()) == 1
  })
}

test "of two approvers who sign at once, one makes the baseline" (_seed: sim.Seed) {
  set_time_limit(2m)
  play(() => {
    simulate(only: [], () => {
      (crew, _) = deadlock()
      crew.lena.send(Server.team.remove(crew.id, crew.teammate("Lee").id))
      approvers = [crew.add_approver(), copy crew.vera]
      crew.assign("Vera", Duties { verifier: true, approver: true })
      expect crew.standing(1) == "Accepted" and crew.request()?.state == :open
      expect signers_of(crew) == ["quinn@example.com", "vera@example.com"]

      signing = crew.signing()
      statuses = tasks.map_index(2, i => approvers[i].post_call(signing).status())
      expect statuses.sorted() == [200, 400]
      winner = if statuses[0] == 200 { "quinn" } else { "vera" }
      expect answers(crew) == ["{winner}@example.com signed “Design freeze” as B1 ()"]
      crew.ask()
      expect crew.vera.send(crew.signing()) == 2
    })
  })
}

test "an approver answers only the request that they saw, and only while it's open" {
  play(() => {
    crew = ready_crew()
    quinn = crew.add_approver()
    crew.ask()
    (stale, stale_decline) = (crew.signing(), crew.declining("No"))
    for likelihood in [1, 2] { crew.rate(crew.rosa, 3, 2, likelihood) }
    expect quinn.send(stale) fails e and e.message.contains("no longer open")

    crew.ask()
    expect quinn.post_call(stale).text_at("code") == "changed_elsewhere"
    expect quinn.post_call(stale_decline).text_at("code") == "changed_elsewhere"
    quinn.send(crew.declining("F1 needs a second opinion"))
    expect quinn.send(crew.signing()) fails e and e.message.contains("no longer open")

    crew.ask()
    expect quinn.send(crew.signing()) == 1
    expect answers(crew) == [
      "quinn@example.com signed “Design freeze” as B1 ()",
      "quinn@example.com declined to sign “Design freeze” (F1 needs a second opinion)",
    ]
  })
}

test "an approver whose account is disabled isn't counted on to sign" {
  play(() => {
    crew = ready_crew()
    _ = crew.add_approver()
    crew.ask()
    expect signers_of(crew) == ["quinn@example.com"]
    signed_in("admin").send(crew.disabling("Quinn"))
    expect signers_of(crew).is_empty()
  })
}
