import sim
import tasks
import test_tabs { css }
import server/scenarios { wait }
import ../share/duties { Duties }
import ./crew { Crew }
import ./main { play }

with scenarios

test "someone lists a failure, rewords it, and finds it in the register" with test_tabs {
  play(() => {
    crew = Crew()
    tab = crew.open(crew.emil, "/failures")
    tab.click("List a failure")
    tab.type("What could fail?", " ")
    tab.click("Add")
    expect tab.is_visible("Fill this in, in up to 120 characters.")
    tab.type("What could fail?", "Air in line")
    tab.type("Harm (optional)", "Air embolism")
    tab.click("Add")
    expect tab.address() == "/reviews/{crew.id}/failures/1" and tab.is_visible("Air embolism")

    tab.click("Reword")
    tab.type("What could fail?", "Air goes undetected")
    tab.click("Save")
    tab.click("History of F1 (2)")
    expect tab.texts(css(".summary"))
      == ["Emil (emil@example.com) reworded F1", "Emil (emil@example.com) listed F1"]
    tab.click("History")
    tab.click(css(".timeline li:first-child a"))
    expect tab.texts(css("h1")) == ["Air goes undetected"]
    tab.click("Failures")
    expect tab.texts(css(".row-link")) == ["Air goes undetected"]
  })
}

test "a part's name can have 40 letters, however many bytes they take" with test_tabs {
  play(() => {
    crew = Crew()
    tab = crew.open(crew.emil, "/failures")
    tab.click("List a failure")
    tab.type("What could fail?", "Leak")
    tab.type("Part of the product (optional)", "é".repeat(41))
    tab.click("Add")
    expect tab.is_visible("Keep this to 40 characters.") and crew.column("Part").is_empty()
    tab.type("Part of the product (optional)", "é".repeat(40))
    tab.click("Add")
    expect crew.column("Part") == ["é".repeat(40)]
  })
}

test "a lead retires a failure with a reason, and restores it" with test_tabs {
  play(() => {
    crew = Crew()
    tab = crew.open(crew.lena, "/failures/{crew.list("Free flow")}")
    tab.click("Retire")
    tab.type("Why does it no longer apply?", "Same as F7")
    tab.click("Retire it")
    expect tab.has_text(css(".alert"), "Same as F7") and not tab.is_visible("Reword")
    tab.click("Restore")
    expect crew.summary(1).retired_for is none
  })
}

test "only its author or a lead rewords a failure, and only a lead retires one" {
  play(() => {
    crew = Crew()
    was = crew.summary(crew.list("Free flow")).details
    rewording = Server.failures.reword(crew.id, 1, Edit.of(was, FailureDetails { title: "Drip" }))
    retiring = crew.retiring(1, "Inconvenient")
    expect crew.rosa.send(rewording) fails e and e.kind is :forbidden
    expect crew.emil.send(retiring) fails e and e.kind is :forbidden
    crew.lena.send(retiring)
    expect crew.emil.send(rewording) fails e and e.message.contains("retired")
    expect crew.emil.send(crew.restoring(1)) fails e and e.kind is :forbidden
  })
}

test "an observer can't list a failure, or reword one that they listed earlier" {
  play(() => {
    crew = Crew()
    was = crew.summary(crew.list("Free flow")).details
    crew.assign("Emil", Duties {})
    drip = FailureDetails { title: "Drip" }
    expect crew.emil.send(Server.failures.add(crew.id, drip)) fails e and e.kind is :forbidden
    expect crew.emil.send(Server.failures.reword(crew.id, 1, Edit.of(was, drip))) fails e
      and e.kind is :forbidden
  })
}

test "a failure isn't reworded or retired from a screen that's out of date" {
  play(() => {
    crew = Crew()
    was = crew.summary(crew.list("Free flow")).details
    retiring = crew.retiring(1, "Same as F7")
    crew.reword(1, "Overdose")
    rewording = Server.failures.reword(crew.id, 1, Edit.of(was, FailureDetails { title: "Drip" }))
    expect crew.lena.send(rewording) fails e and e.code == "changed_elsewhere"
    expect crew.lena.send(retiring) fails e and e.code == "changed_elsewhere"
  })
}

// A scene is long, so without a seed its race would be tried in only about ten orders.
test "failures that are listed at the same moment get different numbers" (_seed: sim.Seed) {
  play(() => {
    crew = Crew()
    people = [copy crew.lena, copy crew.rosa, copy crew.emil]
    numbers = simulate(only: [], () => tasks.map_index(3, i => {
      people[i].send(Server.failures.add(crew.id, FailureDetails { title: "Leak {i}" }))
    }))

    expect numbers.sorted() == [1, 2, 3]
    for i, number in numbers { expect crew.summary(number).details.title == "Leak {i}" }
  })
}

test "a failure isn't retired over a rating that the lead never saw" with test_tabs {
  play(() => {
    crew = Crew()
    tab = crew.open(crew.lena, "/failures/{crew.list_rated("Leak", 1, 1)}")
    tab.click("Retire")
    tab.type("Why does it no longer apply?", "Harmless")
    crew.rate(crew.rosa, 1, 5, 5)
    wait(15s)
    tab.click("Retire it")
    expect crew.summary(1).retired_for is none
  })
}

test "a late retirement or restoration doesn't undo a newer one" {
  play(() => {
    crew = Crew()
    liv = crew.add("Liv", Duties { lead: true })
    late_retiring = crew.retiring(crew.list("Leak"), "Harmless")
    liv.send(crew.retiring(1, "Same as F7"))
    late_restoring = crew.restoring(1)
    liv.send(crew.restoring(1))
    expect crew.lena.send(late_retiring) fails e and e.code == "changed_elsewhere"
    liv.send(crew.retiring(1, "Designed out"))
    expect crew.lena.send(late_restoring) fails e and e.code == "changed_elsewhere"
  })
}
