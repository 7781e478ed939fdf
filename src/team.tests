import sim
import tasks
import test_tabs { css }
import server/scenarios { becomes_true, wait }
import ../share/details { FailureDetails, ReviewDetails }
import ./account { new_user, signed_in }
import ./crew { Crew, every_duty, recruit }
import ./failures
import ./main { play }
import ./reviews

with scenarios

test "a newcomer asks to join by the link, and a lead lets them in" with test_tabs {
  play(() => {
    crew = Crew()
    door = new_user("Nia").open_tab("/join/{crew.id}")
    expect door.has_text(css("main"), "The whole team will see your address")
    door.click("Ask to join")
    expect not crew.open(crew.rosa, "/team").screen().contains("nia@")
    office = crew.open(crew.lena, "/team")
    expect office.is_visible("nia@example.com")
    office.click("Let Nia in")
    office.click("Verifier")
    office.click("Add to the team")
    expect office.texts(css(".team .name")) == ["Emil", "Lena (you)", "Nia", "Rosa", "Vera"]
    expect office.texts(css(".team .badge"))
      == ["Engineer", "Lead", "Verifier", "Reviewer", "Verifier"]
    expect becomes_true(15s, () => door.is_visible("Open the review"))
    expect crew.open(crew.rosa, "/team").texts(css(".team .email")) == [
      "emil@example.com", "lena@example.com", "nia@example.com", "rosa@example.com",
      "vera@example.com",
    ]
  })
}

test "someone who was removed learns neither of the product's names until they're let in again"
    with test_tabs {
  play(() => {
    (ann, pump) = (new_user("Ann"), ReviewDetails { product: "Pump" })
    id = ann.send(Server.reviews.start(pump))
    cy = recruit(ann, id, "Cy", Duties { reviewer: true })
    paths: List<Text> = ["/join/{id}", "/", "/reviews/{id}", "/reviews/{id}/team"]
    left_open = paths[..3].map(path => cy.open_tab(path))
    expect left_open.all(tab => tab.screen().contains("Pump"))

    cy_id = ann.send(Server.team.roster(id)).team[1].id
    ann.send(Server.team.remove(id, cy_id))
    renaming = Edit.of(pump, ReviewDetails { product: "Secret pump 2" })
    _ = ann.send(Server.reviews.update(id, renaming))
    wait(15s)
    door = cy.open_tab("/join/{id}")
    var told =
      [door.screen(), cy.post_call(Server.team.door(id)).body] + left_open.map(it => it.screen())
    door.click("Ask to join")
    expect door.has_text(css("main"), "You've asked to join.")
    told += [door.screen(), cy.post_call(Server.team.door(id)).body]
    told += paths.map(path => cy.get(path).body)
    expect not told.any(text => text.contains("Pump") or text.contains("Secret"))

    ann.send(Server.team.admit(id, cy_id, Duties {}))
    expect becomes_true(15s, () => door.texts(css("h1")) == ["Secret pump 2"])
  })
}

test "a lead changes duties, is told of one that nobody has, and removes someone" with test_tabs {
  play(() => {
    crew = Crew()
    (office, watching) = (crew.open(crew.lena, "/team"), crew.open(crew.vera, "/history"))
    expect office.has_text(css("main"), "You're the only lead.")
    office.click("Remove Vera")
    office.click("Remove from the team")
    expect office.texts(css(".alert")) == ["This team has no verifier or approver yet."]
    expect becomes_true(
      15s,
      () => watching.is_visible("There's no such review, or you aren't on its team."),
    )

    office.click("Change the duties of Lena")
    office.click("Verifier")
    office.click("Approver")
    office.click("Save")
    expect crew.teammate("Lena").duties == Duties { lead: true, verifier: true, approver: true }
    expect office.count(css(".alert")) == 0
  })
}

test "an approver can do what anyone with a duty can" {
  play(() => {
    crew = Crew()
    quinn = crew.add("Quinn", Duties { approver: true })
    (leak, drip) = (FailureDetails { title: "Leak" }, FailureDetails { title: "Drip" })
    expect quinn.send(Server.failures.add(crew.id, leak)) == 1
    expect quinn.send(Server.failures.reword(crew.id, 1, Edit.of(leak, drip))) == drip
    expect crew.dossier(quinn, 1).allowed == [:reword]
    signed_in("admin").send(crew.disabling("Lena"))
    quinn.send(Server.team.take_over(crew.id))
    expect quinn.send(Server.reviews.one(crew.id)).my_duties.describe() == "Lead, Approver"
  })
}

test "a disabled account is marked, and doesn't count as a second lead" with test_tabs {
  play(() => {
    (crew, admin) = (Crew(), signed_in("admin"))
    crew.assign("Vera", Duties { lead: true, verifier: true })
    (office, advice) = (crew.open(crew.lena, "/team"), "Make someone else one too")
    expect not office.screen().contains(advice) and not office.screen().contains("Disabled")

    admin.send(crew.disabling("Vera"))
    expect becomes_true(15s, () => office.screen().contains(advice))
    expect crew.open(crew.rosa, "/team").texts(css(".team .name"))
      == ["Emil", "Lena", "Rosa (you)", "Vera Disabled"]

    admin.send(crew.disabling("Vera", false))
    expect becomes_true(15s, () => not office.screen().contains(advice))
    expect not office.screen().contains("Disabled")
  })
}

test "only a lead sees who is waiting, or changes the team" {
  play(() => {
    (crew, nia) = (Crew(), new_user("Nia"))
    nia.send(Server.team.ask_to_join(crew.id))
    nia_id = crew.lena.send(Server.team.roster(crew.id)).applicants[0].id
    emil = crew.teammate("Emil")
    expect crew.emil.send(Server.team.roster(crew.id)).applicants.is_empty()
    expect nia.send(Server.team.admit(crew.id, nia_id, every_duty)) fails e and e.kind is :not_found
    for call in [
      Server.team.admit(crew.id, nia_id, every_duty),
      Server.team.decline(crew.id, nia_id),
      crew.removing("Vera"),
    ] {
      expect crew.emil.send(call) fails e and e.kind is :forbidden
    }

    promotion = Server.team.set_duties(crew.id, emil.id, Edit.of(emil.duties, every_duty))
    expect crew.emil.send(promotion) fails e and e.kind is :forbidden

    crew.lena.send(Server.team.decline(crew.id, nia_id))
    expect nia.send(Server.team.door(crew.id)) is :outside
    expect crew.lena.send(Server.team.admit(crew.id, nia_id, every_duty)) fails e
      and e.kind is :not_found
  })
}

test "a lead can't step down or leave by themselves" {
  play(() => {
    crew = Crew()
    lena = crew.teammate("Lena")
    stepping_down = Server.team.set_duties(crew.id, lena.id, Edit.of(lena.duties, Duties {}))
    expect crew.lena.send(stepping_down) fails e and e.message.contains("another lead")
    expect crew.remove("Lena") fails e and e.message.contains("another lead")
  })
}

test "when two leads remove each other at once, one is left" (_seed: sim.Seed) {
  play(() => {
    simulate(only: [], () => {
      crew = Crew()
      leads = [copy crew.lena, crew.add("Liv", Duties { lead: true })]
      removals = [crew.removing("Liv"), crew.removing("Lena")]
      replies = tasks.map_index(2, i => leads[i].post_call(removals[i]))
      expect replies.map(reply => reply.status()).sorted() == [200, 404]
      winner = leads[if replies[0].status() == 200 { 0 } else { 1 }]
      left = winner.send(Server.team.roster(crew.id)).team.filter(it => it.duties.lead)
      expect left.map(it => it.is_me) == [true]
    })
  })
}
