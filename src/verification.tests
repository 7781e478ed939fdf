import calls { Edit }
import sim
import tasks
import test_tabs { css }
import server/scenarios { becomes_true, kill, start, wait }
import ../share/details { SafeguardDetails }
import ../share/duties { Duties }
import ./agenda
import ./crew { Crew, as_proposed, clamp, every_duty, cells_of }
import ./main { play }
import ./safeguards
import ./history

with scenarios

// Rosa has rated the failure 5 × 4, and Emil has promised a likelihood of 2.
fn with_promise() -> (Crew, SafeguardId) {
  crew = Crew()
  id = crew.propose(crew.list_rated("Free flow", 5, 4), 2)
  (crew, id)
}

test "a passed test lowers proven risk, and an edit puts it back" with test_tabs {
  play(() => {
    (crew, _) = with_promise()
    (lab, desk) = (crew.open(crew.vera, "/failures/1"), crew.open(crew.emil, "/failures/1"))
    lab.click("Record a test of S1.1")
    lab.type("Evidence", "No flow in 500 openings")
    lab.click("Record result")
    expect crew.scores(1) == [20, 20, 10]  // Neither outcome is chosen for her.
    lab.click("Passed")
    lab.click("Record result")
    expect becomes_true(15s, () => desk.texts(css(".workings .score")) == ["20", "10", "10"])
    expect desk.texts(css(".formula"))[1] == "5 Catastrophic × 2 Remote"
    expect desk.texts(css(".workings small"))
      == ["Before any safeguard", "Lowered by a verified safeguard", "No promise lowers it further"]
    expect desk.has_text(css(".result"), "Vera") and desk.is_visible("No flow in 500 openings")

    desk.click("Edit S1.1")
    expect desk.has_text(css("dialog .alert"), "cancels its verification")
    desk.type("Safeguard", "Cheaper clamp")
    desk.click("Save")  // The pass came while his screen was open, so he's stopped once.
    expect desk.has_text(css("dialog"), "changed since") and crew.scores(1) == [20, 10, 10]
    desk.click("Save")
    expect desk.texts(css(".workings .score")) == ["20", "20", "10"]
    expect crew.lena.send(Server.history.of_failure(crew.id, 1))[..2]
        .map(entry => entry.event.summary)
      == ["edited S1.1, which cancelled its test result", "recorded that S1.1 passed its test"]
  })
}

test "a change to any field cancels a verification, but saving it as it was doesn't" {
  play(() => {
    (crew, id) = with_promise()
    crew.verify(id, :passed)
    crew.revise(id, clamp(2))
    expect crew.scores(1) == [20, 10, 10]
    crew.revise(
      id,
      each(
        SafeguardDetails { ..clamp(2), title: "Clip" },
        SafeguardDetails { ..clamp(2), design: "Plastic" },
        SafeguardDetails { ..clamp(2), test_plan: "Open it once" },
        clamp(1),
      ),
    )
    expect crew.scores(1)[1] == 20 and crew.safeguard(id).status is :promised
  })
}

test "nobody verifies their own safeguard, whatever their duties" with test_tabs {
  play(() => {
    (crew, id) = with_promise()
    crew.assign("Emil", each(every_duty, Duties { verifier: true }))
    tab = crew.open(crew.emil, "/failures/1")
    expect not tab.is_visible("Record a test of S1.1")
    expect tab.is_visible("This is your safeguard, so someone else has to verify it.")
    expect crew.emil.send(crew.result(id, :passed)) fails e
      and e.message.contains("your own safeguard")
    for person in [copy crew.lena, copy crew.rosa] {
      expect person.send(crew.result(id, :passed)) fails e and e.message.contains("Only a verifier")
    }
  })
}

test "the latest test decides, and a failed safeguard counts in neither score" {
  play(() => {
    (crew, id) = with_promise()
    crew.verify(id, :passed)
    crew.verify(id, :failed)
    expect crew.scores(1) == [20, 20, 20]
    crew.revise(id, clamp(3))
    expect crew.scores(1) == [20, 20, 15]
    crew.verify(id, :passed)
    expect crew.scores(1) == [20, 15, 15]
    crew.emil.send(crew.withdrawing(id))
    expect crew.scores(1) == [20, 20, 20]
  })
}

test "a result is refused if the safeguard was edited while it was on its way" with test_tabs {
  play(() => {
    (crew, id) = with_promise()
    lab = crew.open(crew.vera, "/failures/1")
    lab.click("Record a test of S1.1")
    lab.click("Passed")
    lab.type("Evidence", "No flow")
    lab.set_network(:late_request(2s))
    lab.click("Record result")
    crew.revise(id, clamp(1))
    wait(10s)
    expect lab.has_text(css("dialog"), "changed since") and lab.value("Evidence") == "No flow"
    expect crew.scores(1) == [20, 20, 5]
  })
}

test "a verifier is stopped if the safeguard is edited while they type" with test_tabs {
  play(() => {
    (crew, id) = with_promise()
    lab = crew.open(crew.vera, "/failures/1")
    lab.click("Record a test of S1.1")
    lab.click("Passed")
    crew.revise(id, clamp(1))
    wait(each(15s, 20m))
    lab.type("Evidence", "No flow")
    lab.click("Record result")
    expect lab.has_text(css("dialog"), "changed since") and crew.scores(1) == [20, 20, 5]
  })
}

test "a verifier is stopped if it was edited while their screen stood open" with test_tabs {
  play(() => {
    (crew, id) = with_promise()
    lab = crew.open(crew.vera, "/failures/1")
    crew.revise(id, clamp(1))
    wait(15s)
    lab.click("Record a test of S1.1")
    lab.click("Passed")
    lab.type("Evidence", "No flow")
    lab.click("Record result")
    expect lab.has_text(css("dialog"), "changed since") and crew.scores(1) == [20, 20, 5]
  })
}

test "a late pass or withdrawal doesn't bury a failed test that its sender never saw" {
  play(() => {
    (crew, id) = with_promise()
    late_pass = crew.result(id, :passed)
    crew.add("Vik", Duties { verifier: true }).send(crew.result(id, :failed))
    expect crew.vera.send(late_pass) fails e and e.code == "changed_elsewhere"
    expect crew.emil.send(Server.safeguards.withdraw(crew.id, id, as_proposed())) fails e
      and e.code == "changed_elsewhere"
  })
}

test "when an edit races a pass, the edited safeguard is never left verified" (_seed: sim.Seed) {
  play(() => {
    simulate(only: [], () => {
      (crew, id) = with_promise()
      passing = crew.result(id, :passed)
      editing = Server.safeguards.revise(crew.id, id, crew.seen(id), Edit.of(clamp(2), clamp(1)))
      replies = tasks.map_index(2, i => if i == 0 {
        crew.vera.post_call(passing)
      } else {
        crew.emil.post_call(editing)
      })

      is_passed = replies[0].status() == 200
      (winner, loser) = if is_passed { (0, 1) } else { (1, 0) }
      expect replies[winner].status() == 200
        and replies[loser].text_at("code") == "changed_elsewhere"
      expect crew.scores(1) == if is_passed { [20, 10, 10] } else { [20, 20, 5] }
      expect crew.safeguard(id).revisions.safeguard == 2
    })
  })
}

test "a result is recorded once, whatever the network does" with test_tabs {
  play(() => {
    (crew, id) = with_promise()
    lab = crew.open(crew.vera, "/failures/1")
    lab.click("Record a test of S1.1")
    lab.click("Passed")
    lab.type("Evidence", "No flow")
    lab.set_network(each(:lost_request(1), :lost_reply(1), :repeat(5s)))
    lab.click("Record result")
    wait(45s)
    expect lab.is_visible("Verified") and not lab.is_visible("Record result")
    expect crew.safeguard(id).revisions.safeguard == 2
  })
}

test "a pass that's sent again after an edit and a restart doesn't verify the new design" {
  play(() => {
    (crew, id) = with_promise()
    (vera, passing) = (crew.vera.with_header("idempotency-key", "pass"), crew.result(id, :passed))
    vera.send(passing)
    crew.revise(id, clamp(1))
    kill()
    start([])
    vera.send(passing)
    expect crew.scores(1) == [20, 20, 5]
  })
}

test "a result and its entry in the history are saved once, through crashes and disk faults" {
  set_time_limit(3m)
  play(() => {
    (crew, id) = with_promise()
    (vera, passing) = (crew.vera.with_header("idempotency-key", "pass"), crew.result(id, :passed))
    _ = simulate(() => vera.post_call(passing))
    vera.send(passing)
    entries = crew.lena.send(Server.history.of_failure(crew.id, 1))
    expect entries.count(entry => entry.event.kind is :passed) == 1
    expect crew.scores(1) == [20, 10, 10]
  })
}

test "a retired failure takes no rating, safeguard or result until it's restored" {
  play(() => {
    (crew, id) = with_promise()
    crew.lena.send(crew.retiring(1, "Gone"))
    expect crew.rate(crew.rosa, 1, 1, 1) fails e and e.message.contains("retired")
    expect crew.propose(1, 1) fails e and e.message.contains("retired")
    expect crew.revise(id, clamp(1)) fails e and e.message.contains("retired")
    expect crew.verify(id, :passed) fails e and e.message.contains("retired")
    crew.lena.send(crew.restoring(1))
    crew.verify(id, :passed)
    expect crew.scores(1) == [20, 10, 10]
  })
}

test "a pass doesn't lower the score of what its failure is later reworded into" {
  play(() => {
    crew = Crew()
    id = crew.propose(crew.list_rated("Label peels", 1, 4), 1)
    crew.verify(id, :passed)
    crew.reword(1, "Battery fire")
    crew.rate(crew.rosa, 1, 5, 5)
    expect crew.scores(1) == [25, 25, 5]
    crew.verify(id, :passed)
    expect crew.scores(1) == [25, 5, 5]
  })
}

test "a late pass doesn't land on a failure that was reworded while it was on its way" {
  play(() => {
    (crew, id) = with_promise()
    late_pass = crew.result(id, :passed)
    crew.reword(1, "Battery fire")
    expect crew.vera.send(late_pass) fails e and e.code == "changed_elsewhere"
  })
}

test "a verifier is asked to test again after a rewording, and is shown the new words"
    with test_tabs {
  play(() => {
    (crew, id) = with_promise()
    crew.verify(id, :passed)
    crew.verify(crew.propose(1, 1), :failed)
    crew.reword(1, "Battery fire")
    expect crew.scores(1) == [20, 20, 10]  // The failed test still stands.
    expect crew.vera.send(Server.agenda.mine(crew.id)).jobs.map(job => copy job.code) == ["S1.1"]
    expect cells_of(crew.vera.get("/worksheets/{crew.id}").body)[1]
      .join(",")
      .contains(
        "Awaiting test (tested before its failure was reworded),Vera,vera@example.com,Report 7"
      )

    lab = crew.open(crew.vera, "/failures/1")
    caveat = "Tested before the failure was reworded"
    expect lab.texts(css(".safeguard .badge")) == ["Awaiting test", caveat, "Test failed", caveat]
    lab.click("Record a test of S1.1")
    expect lab.has_text(css("dialog"), "Battery fire")
    lab.click("Passed")
    lab.type("Evidence", "No fire")
    lab.click("Record result")
    expect lab.texts(css(".safeguard .badge")) == ["Verified", "Test failed", caveat]
    expect crew.scores(1) == [20, 10, 10]
  })
}

test "a slip onto Escape doesn't lose a verifier's evidence" with test_tabs {
  play(() => {
    (crew, _) = with_promise()
    lab = crew.open(crew.vera, "/failures/1")
    lab.click("Record a test of S1.1")
    lab.type("Evidence", "No flow in 500 openings")
    lab.press("escape")
    expect lab.is_visible("Discard what you've entered?")
    lab.click("Keep editing")
    expect lab.value("Evidence") == "No flow in 500 openings"
  })
}
