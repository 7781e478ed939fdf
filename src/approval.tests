import sim
import tasks
import test_tabs { css }
import server/scenarios { TestClient, kill, start, wait }
import ../share/duties { Duties }
import ./account { signed_in }
import ./agenda
import ./comparison { differing_rows }
import ./crew { Crew, ready_crew, stuck_crew }
import ./main { play }

with scenarios

const lead_and_approver = Duties { lead: true, approver: true }

fn signers_of(crew: Crew) -> List<Text> {
  crew.rosa.send(Server.approval.signers(crew.id)).map(person => person.email).sorted()
}

fn answers(crew: Crew) -> List<Text> {
  crew.history().filter(it => it.contains(" signed ") or it.contains(" declined "))
}

// Lena and Lee are both leads and approvers. Lee has accepted F1, and Lena has asked.
fn deadlock() -> (Crew, TestClient) {
  crew = stuck_crew()
  crew.assign("Lena", lead_and_approver)
  lee = crew.add("Lee", lead_and_approver)
  crew.rate(crew.rosa, 3, 2, 2)
  lee.send(crew.accepting(1))
  crew.ask()
  (crew, lee)
}

test "nobody answers their own request, or for a risk that they accepted" {
  play(() => {
    (crew, lee) = deadlock()
    expect signers_of(crew).is_empty()
    for person in [copy crew.lena, copy lee, copy crew.vera] {
      expect person.send(crew.signing()) fails e and e.kind is :forbidden
      expect person.send(crew.declining("No")) fails e and e.kind is :forbidden
    }

    expect signed_in("admin").send(crew.signing()) fails e and e.kind is :not_found

    // An acceptance that no longer stands holds nobody back.
    lee.send(crew.revoking(1))
    crew.verify(crew.propose(1, 1), :passed)
    crew.ask()
    expect signers_of(crew) == ["lee@example.com"] and lee.send(crew.signing()) == 1
  })
}

test "of two approvers who sign at once, one makes the baseline" (_seed: sim.Seed) {
  set_time_limit(2m)
  play(() => {
    simulate(only: [], () => {
      (crew, _) = deadlock()
      crew.remove("Lee")
      approvers = [crew.add_approver(), copy crew.vera]
      crew.assign("Vera", Duties { verifier: true, approver: true })
      expect crew.standing(1) == "Accepted" and crew.request()?.state == :open
      expect signers_of(crew) == ["quinn@example.com", "vera@example.com"]

      signing = crew.signing()
      statuses = tasks.map_index(2, i => approvers[i].post_call(signing).status())
      expect statuses.sorted() == [200, 400]
      winner = if statuses[0] == 200 { "Quinn" } else { "Vera" }
      expect answers(crew) == ["{winner} signed “Design freeze” as B1"]
      crew.ask()
      expect crew.vera.send(crew.signing()) == 2
    })
  })
}

test "an approver answers only the request that they saw, and only while it's open" {
  play(() => {
    crew = ready_crew()
    quinn = crew.add_approver()
    crew.ask()
    (stale, stale_decline) = (crew.signing(), crew.declining("No"))
    for likelihood in [1, 2] { crew.rate(crew.rosa, 3, 2, likelihood) }
    expect quinn.send(stale) fails e and e.message.contains("no longer open")

    crew.ask()
    expect quinn.post_call(stale).text_at("code") == "changed_elsewhere"
    expect quinn.post_call(stale_decline).text_at("code") == "changed_elsewhere"
    quinn.send(crew.declining("F1 needs a second opinion"))
    expect quinn.send(crew.signing()) fails e and e.message.contains("no longer open")

    crew.ask()
    expect quinn.send(crew.signing()) == 1
    expect answers(crew) == [
      "Quinn declined to sign “Design freeze” (F1 needs a second opinion)",
      "Quinn signed “Design freeze” as B1",
    ]
  })
}

test "an approver whose account is disabled isn't counted on to sign" {
  play(() => {
    crew = ready_crew()
    _ = crew.add_approver()
    crew.ask()
    expect signers_of(crew) == ["quinn@example.com"]
    signed_in("admin").send(crew.disabling("Quinn"))
    expect signers_of(crew).is_empty()
  })
}

test "an approver goes from their to-do list to what they have to know, and signs" with test_tabs {
  play(() => {
    crew = ready_crew()
    quinn = crew.add_approver()
    crew.lena.send(crew.retiring(crew.list("Glare"), "The screen is gone"))
    crew.ask()
    tab = crew.open(quinn, "/to-do")
    expect tab.texts(css("nav .badge")) == ["1"]
    tab.click("Design freeze")
    expect tab.texts(css(".request .limit")) == ["The highest acceptable score is 9."]
    expect tab.texts(css(".accepted li"))
      == ["15 F1 Free flow The benefit outweighs it Accepted by Lena (lena@example.com)"]
    expect tab.texts(css(".retired li")) == ["F4 Glare The screen is gone"]
    expect tab.has_text(css(".request"), "This would be the first baseline")
    expect tab.texts(css(".signers")) == ["It can be signed by Quinn (quinn@example.com)"]
    tab.click("Sign")
    tab.click("Sign it")
    expect tab.count(css(".request")) == 0 and tab.count(css("nav .badge")) == 0
    expect tab.texts(css(".baselines a")) == ["B1 Design freeze"]

    // The third request is compared with the second baseline, and F1's acceptance has lapsed.
    crew.rate(crew.rosa, 2, 3, 2)
    crew.ask("Pilot build")
    _ = quinn.send(crew.signing())
    crew.set_limit(15)
    crew.ask("Launch")
    tab.reload()
    expect tab.texts(css(".baselines a")) == ["B2 Pilot build", "B1 Design freeze"]
    expect tab.is_visible("What changed since B2 Pilot build")
      and tab.is_visible("No risk has been accepted.")
    expect tab.texts(css(".settings dd")) == ["9 → 15"]
    expect differing_rows(tab) == ["F1 Free flow | 5 | 20 | 15 | 15 | Accepted → Within limit"]
  })
}

test "the screen says if nobody may sign, and offers that to nobody" with test_tabs {
  play(() => {
    (crew, lee) = deadlock()
    for person in [copy crew.lena, copy lee, copy crew.vera] {
      tab = crew.open(person, "/baselines")
      expect tab.has_text(css(".signers"), "Nobody may sign this.")
      expect not tab.is_visible("Sign") and not tab.is_visible("Decline")
      expect person.send(Server.agenda.mine(crew.id)).size == 0
    }
  })
}

test "the question of whether to sign is withdrawn if the request lapses" with test_tabs {
  play(() => {
    crew = ready_crew()
    quinn = crew.add_approver()
    crew.ask()
    tab = crew.open(quinn, "/baselines")
    tab.click("Sign")
    crew.rate(crew.rosa, 3, 2, 1)
    wait(15s)
    expect not tab.is_visible("Sign it")
      and tab.screen().contains("changed before you could answer")
  })
}

test "a screen that showed one request doesn't sign the next, and can then decline it"
    with test_tabs {
  timing = each("before the question", "during the question", "on the way")
  play(() => {
    crew = ready_crew()
    quinn = crew.add_approver()
    crew.ask()
    tab = crew.open(quinn, "/baselines")
    if timing != "before the question" { tab.click("Sign") }
    if timing == "on the way" {
      tab.set_network(:late_request(1m))
      tab.click("Sign it")
    }

    // A lapse would take the question away, so there the request is just replaced.
    if timing != "during the question" {
      for likelihood in [1, 2] { crew.rate(crew.rosa, 3, 2, likelihood) }
    }

    if timing == "before the question" { wait(15s) }
    crew.ask()
    tab.set_network(:ok)
    wait(2m)
    if timing == "before the question" { tab.click("Sign") }
    if timing != "on the way" { tab.click("Sign it") }
    expect answers(crew).is_empty() and tab.screen().contains("changed since")

    tab.click("Decline")
    tab.type("Why are you declining?", "Rosa keeps changing her mind")
    tab.click("Decline it")
    told = "Quinn (quinn@example.com) declined to sign “Design freeze”"
    expect tab.has_text(
      css(".alert.warning"),
      "{told}. The reason given: Rosa keeps changing her mind",
    )
    history = crew.open(crew.emil, "/history")
    expect history.texts(css(".summary"))[0] == told
    expect history.texts(css(".detail"))[0] == "Rosa keeps changing her mind"
  })
}

test "a signature whose reply is lost makes one baseline, which outlasts a crash" with test_tabs {
  play(() => {
    crew = ready_crew()
    quinn = crew.add_approver()
    crew.ask()
    tab = crew.open(quinn, "/baselines")
    tab.click("Sign")
    tab.set_network(:lost_reply(1))
    tab.click("Sign it")
    kill()
    start([])
    wait(1m)
    expect tab.texts(css(".baselines a")) == ["B1 Design freeze"] and answers(crew).size == 1
    expect not tab.screen().contains("no longer open")
  })
}
