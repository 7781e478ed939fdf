import test_tabs { css }
import server/scenarios { wait }
import ./crew { Crew, clamp, every_duty }
import ./main { play }

with scenarios

test "a safeguard lowers only the promised score, until it's withdrawn" with test_tabs {
  play(() => {
    crew = Crew()
    tab = crew.open(crew.emil, "/failures/{crew.list_rated("Free flow", 5, 4)}")
    tab.click("Propose a safeguard")
    expect tab.is_disabled("4 Probable") and not tab.is_disabled("3 Occasional")
    tab.type("Safeguard", "Spring clamp")
    tab.type("Test that would prove it", "Open the door 500 times")
    tab.click("2 Remote")
    tab.click("Propose")
    expect tab.texts(css(".workings .score")) == ["20", "20", "10"]
    expect tab.texts(css(".workings small"))
      == ["Before any safeguard", "Nothing verified lowers it", "Rests on an untested safeguard"]
    expect tab.texts(css(".safeguard .badge")) == ["Awaiting test"]
    expect tab.texts(css(".safeguard .expected")) == ["2 Remote, for a score of 10"]

    tab.click("Edit S1.1")
    tab.click("3 Occasional")
    tab.click("Save")
    expect tab.texts(css(".workings .score")) == ["20", "20", "15"]
    tab.click("Withdraw S1.1")
    tab.click("Withdraw it")
    expect tab.texts(css(".workings .score")) == ["20", "20", "20"]
    expect tab.texts(css(".safeguard .badge")) == ["Withdrawn"] and not tab.is_visible("Edit S1.1")
  })
}

test "a safeguard has to promise less than the panel expects" {
  play(() => {
    crew = Crew()
    number = crew.list("Free flow")
    expect crew.propose(number, 1) fails e and e.message.contains("rate this failure first")
    crew.rate(crew.rosa, number, 5, 3)
    id = crew.propose(number, 2)
    for too_high in [3, 4] {
      expect crew.propose(number, too_high) fails e and e.message.contains("panel's 3 Occasional")
      expect crew.revise(id, clamp(too_high)) fails e and e.message.contains("panel's 3 Occasional")
    }
  })
}

test "a safeguard that the panel has overtaken says so, and can still be reworded" with test_tabs {
  play(() => {
    crew = Crew()
    id = crew.propose(crew.list_rated("Free flow", 5, 4), 3)
    crew.rate(crew.rosa, 1, 5, 2)
    tab = crew.open(crew.emil, "/failures/1")
    expect tab.texts(css(".expected")) == ["3 Occasional, which is no longer below the panel's"]
    tab.click("Edit S1.1")
    tab.type("Safeguard", "Steel clamp")
    tab.click("Save")
    expect crew.safeguard(id).details.title == "Steel clamp" and crew.scores(1) == [10, 10, 10]
  })
}

test "only an engineer proposes, only the one who has it edits, and a lead can also withdraw" {
  play(() => {
    crew = Crew()
    id = crew.propose(crew.list_rated("Free flow", 5, 4), 2)
    revising = Server.safeguards.revise(crew.id, id, crew.seen(id), Edit.of(clamp(2), clamp(1)))
    withdrawing = crew.withdrawing(id)
    expect crew.lena.send(Server.safeguards.propose(crew.id, 1, clamp(1))) fails e
      and e.kind is :forbidden
    expect crew.add("Al", every_duty).send(revising) fails e and e.kind is :forbidden
    expect crew.vera.send(withdrawing) fails e and e.kind is :forbidden
    crew.lena.send(withdrawing)
    expect crew.emil.send(revising) fails e and e.message == "This safeguard has been withdrawn."
  })
}

test "an edit doesn't cancel a failed test that its engineer never saw" with test_tabs {
  play(() => {
    crew = Crew()
    id = crew.propose(crew.list_rated("Free flow", 5, 4), 1)
    tab = crew.open(crew.emil, "/failures/1")
    tab.click("Edit S1.1")
    tab.type("Safeguard", "Spring clamp.")
    crew.verify(id, :failed)
    wait(15s)
    tab.click("Save")
    expect crew.scores(1) == [20, 20, 20]
    expect tab.has_text(css("dialog .alert"), "failed") and tab.has_text(css("dialog"), "Report 7")
  })
}
