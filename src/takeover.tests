// A review outlives its leads, and nobody else gets a way in by that.
import sim
import tasks
import test_tabs { css }
import server/scenarios { TestClient, becomes_true, wait }
import ../share/duties { Duties }
import ./account { new_user, signed_in }
import ./crew { Crew }
import ./main { play }
import ./team

with scenarios

const offer = "Take over as lead"

fn duties_seen_by(person: TestClient, crew: Crew) -> List<Text> {
  person.send(Server.team.roster(crew.id)).team.map(it => "{it.name}: {it.duties.describe()}")
}

test "a teammate takes over once the only lead is disabled, and can then run the team"
    with test_tabs {
  play(() => {
    crew = Crew()
    tab = crew.open(crew.rosa, "/team")
    expect not tab.is_visible(offer)
    signed_in("admin").send(crew.disabling("Lena"))
    expect becomes_true(15s, () => tab.is_visible(offer))
    wait(1s)
    tab.click(offer)
    expect not tab.is_visible(offer) and tab.has_text(css("main"), "Make someone else one too")
    expect duties_seen_by(crew.emil, crew)
      == ["Emil: Engineer", "Lena: Lead", "Rosa: Lead, Reviewer", "Vera: Verifier"]
    expect crew.history().last()
      == "Rosa took over as lead, since every lead's account was disabled (Lead, Reviewer)"

    tab.click("Remove Vera")
    tab.click("Remove from the team")
    expect duties_seen_by(crew.emil, crew).size == 3
  })
}

test "nobody takes over while one of two leads can sign in" with test_tabs {
  disabled = each("Lena", "Vera")
  play(() => {
    crew = Crew()
    crew.assign("Vera", Duties { lead: true })
    signed_in("admin").send(crew.disabling(disabled))
    for person in [
      copy crew.rosa,
      if disabled == "Lena" { copy crew.vera } else { copy crew.lena },
    ] {
      expect not crew.open(person, "/team").is_visible(offer)
      expect person.send(Server.team.take_over(crew.id)) fails e and e.kind is :forbidden
    }
  })
}

test "an observer can't take over, and an outsider can't even tell that they might" with test_tabs {
  play(() => {
    (crew, admin, nia) = (Crew(), signed_in("admin"), new_user("Nia"))
    olu = crew.add("Olu", Duties {})
    nia.send(Server.team.ask_to_join(crew.id))
    crew.remove("Vera")
    admin.send(crew.disabling("Lena"))
    before = duties_seen_by(olu, crew)

    expect not crew.open(olu, "/team").is_visible(offer)
    expect olu.send(Server.team.take_over(crew.id)) fails e and e.kind is :forbidden
    for outsider in [admin, nia, copy crew.vera] {
      expect outsider.send(Server.team.take_over(crew.id)) fails e
        and e.kind is :not_found
        and e.message == "There's no such review, or you aren't on its team."
    }

    expect duties_seen_by(olu, crew) == before
  })
}

test "when two take over at once, one does, and the old leads are still leads" (_seed: sim.Seed) {
  play(() => {
    simulate(only: [], () => {
      (crew, admin) = (Crew(), signed_in("admin"))
      crew.assign("Vera", Duties { lead: true })
      (earlier, enabling) = (crew.history(), crew.disabling("Lena", false))
      for name in ["Vera", "Lena"] { admin.send(crew.disabling(name)) }

      rivals = [copy crew.rosa, copy crew.emil]
      statuses =
        tasks.map_index(2, i => rivals[i].post_call(Server.team.take_over(crew.id)).status())
      expect statuses.sorted() == [200, 403]
      later = crew.history()
      expect later[..later.size - 1] == earlier

      admin.send(enabling)
      expected: List<Text> = if statuses[0] == 200 {
        ["Emil: Engineer", "Lena: Lead", "Rosa: Lead, Reviewer", "Vera: Lead"]
      } else {
        ["Emil: Lead, Engineer", "Lena: Lead", "Rosa: Reviewer", "Vera: Lead"]
      }

      expect duties_seen_by(signed_in("Lena"), crew) == expected
    })
  })
}

test "an offer that's accepted after the lead is back is refused, and changes nothing"
    with test_tabs {
  play(() => {
    (crew, admin) = (Crew(), signed_in("admin"))
    enabling = crew.disabling("Lena", false)
    admin.send(crew.disabling("Lena"))
    before = (duties_seen_by(crew.emil, crew), crew.history())
    tab = crew.open(crew.rosa, "/team")
    tab.set_network(:late_request(5s))
    tab.click(offer)
    admin.send(enabling)
    tab.set_network(:ok)
    wait(6s)  // for the late request to arrive too
    expect tab.screen().contains("has a lead whose account works") and not tab.is_visible(offer)
    expect (duties_seen_by(crew.emil, crew), crew.history()) == before
  })
}
