// Handing a safeguard over to another engineer.
import calls { Edit, ExportCall }
import sim
import tasks
import test_tabs { BrowserTab, css }
import server/scenarios { TestClient, kill, start, wait }
import ../share/codes { SafeguardId }
import ../share/details { Outcome, SafeguardDetails }
import ../share/duties { Duties }
import ./account { new_user, signed_in }
import ./comparison { no_difference }
import ./crew { Crew, cells_of, clamp, column_of }
import ./main { play }
import ./people { invited }
import ./safeguards
import ./team

with scenarios

const id = SafeguardId { failure: 1, number: 1 }
const engineer = Duties { engineer: true }
const engineer_and_verifier = Duties { engineer: true, verifier: true }

// Emil has proposed S1.1, which promises 2, against F1, which is rated 5 × 4. Returns Max too, who
// is a second engineer.
fn crew_and_max() -> (Crew, TestClient) {
  crew = Crew()
  max = crew.add("Max", engineer)
  _ = crew.propose(crew.list_rated("Free flow", 5, 4), 2)
  (crew, max)
}

// The call that would edit S1.1 as it is now.
fn editing(crew: Crew, likelihood: Int) -> ExportCall<SafeguardDetails> {
  change = Edit.of(crew.safeguard(id).details, clamp(likelihood))
  Server.safeguards.revise(crew.id, id, crew.seen(id), change)
}

fn hand_overs(crew: Crew) -> List<Text> { crew.history_of(1).filter(it => it.contains(" handed ")) }

fn byline(tab: BrowserTab) -> Text { tab.texts(css(".safeguard .heading small")).join("\n") }

const with_emil = "S1.1 · Proposed by Emil (emil@example.com)"
const with_max = "S1.1 · Proposed by Emil (emil@example.com) · Now with Max (max@example.com)"
const emil_to_max = "Lena handed S1.1 over from Emil (emil@example.com) to Max (max@example.com)"
const not_yours = "Only the engineer who has a safeguard now can edit it."

test "a colleague takes up the failed safeguard of an engineer who has left" with test_tabs {
  play(() => {
    (crew, max) = crew_and_max()
    crew.verify(id, :failed)
    crew.remove("Emil")
    expect max.send(editing(crew, 1)) fails e and e.message == not_yours
    expect crew.scores(1) == [20, 20, 20] and crew.to_do(max) == ["propose F1"]

    earlier = crew.history_of(1)
    crew.lena.send(crew.handing(id, "Max"))
    expect crew.summary(1).safeguards == [:failed] and crew.scores(1) == [20, 20, 20]
    expect crew.to_do(max) == ["propose F1", "rework S1.1"]
    expect crew.history_of(1) == earlier + [emil_to_max]
    expect byline(crew.open(max, "/failures/1")) == with_max

    _ = max.send(editing(crew, 1))
    expect crew.scores(1) == [20, 20, 5]
    crew.verify(id, :passed)
    expect crew.scores(1) == [20, 5, 5]
  })
}

test "a hand-over keeps the pass and the acceptance, and moves the right to edit" {
  play(() => {
    (crew, max) = crew_and_max()
    crew.verify(id, :passed)
    crew.accept(1)
    (was, headings) =
      (crew.safeguard(id), copy cells_of(crew.lena.get("/worksheets/{crew.id}").body)[0])
    crew.lena.send(crew.handing(id, "Max"))
    now = crew.safeguard(id)
    expect (now.details, now.status, now.last_test) == (was.details, :verified, was.last_test)
    expect crew.standing(1) == "Accepted" and crew.scores(1) == [20, 10, 10]
    expect cells_of(crew.lena.get("/worksheets/{crew.id}").body)[0] == headings
    expect crew.column("Engineer") == ["Max"]
    expect crew.column("Engineer's email") == ["max@example.com"]

    expect crew.emil.send(editing(crew, 1)) fails e and e.message == not_yours
    expect crew.emil.send(crew.withdrawing(id)) fails e and e.kind is :forbidden
    _ = max.send(editing(crew, 1))
    expect crew.standing(1) == "Over limit" and crew.scores(1) == [20, 20, 5]
    max.send(crew.withdrawing(id))
  })
}

test "a failed safeguard leaves its earlier engineer's to-do list, and a lead can take it" {
  play(() => {
    (crew, _) = crew_and_max()
    crew.verify(id, :failed)
    expect crew.to_do(crew.emil) == ["propose F1", "rework S1.1"]
    crew.assign("Lena", Duties { lead: true, engineer: true })
    crew.lena.send(crew.handing(id, "Lena"))
    expect crew.to_do(crew.emil) == ["propose F1"]
    expect crew.to_do(crew.lena) == ["propose F1", "rework S1.1"]
  })
}

test "each refusal says why, and saves nothing" {
  play(() => {
    (crew, max) = crew_and_max()
    (admin, saved, earlier) = (signed_in("admin"), crew.safeguard(id), crew.history_of(1))
    for person in [copy crew.emil, copy max, copy crew.vera] {
      expect person.send(crew.handing(id, "Max")) fails e
        and e.message == "Only a lead can hand a safeguard over."
    }

    expect admin.send(crew.handing(id, "Max")) fails e and e.kind is :not_found
    expect crew.lena.send(crew.handing(id, "Emil")) fails e
      and e.message == "They already have this safeguard."
    for name in ["Rosa", "Lena"] {
      expect crew.lena.send(crew.handing(id, name)) fails e
        and e.message == "They aren't an engineer on this review."
    }

    new_user("Nia").send(Server.team.ask_to_join(crew.id))
    for stranger_id in [
      copy crew.lena.send(Server.team.roster(crew.id)).applicants[0].id,
      "nobody",
    ] {
      expect crew.lena.send(
        Server.safeguards.hand_over(crew.id, id, crew.seen(id), stranger_id)
      ) fails e and e.message == "They aren't on this review's team."
    }

    admin.send(crew.disabling("Max"))
    expect crew.lena.send(crew.handing(id, "Max")) fails e
      and e.message == "Their account is disabled."
    admin.send(crew.disabling("Max", is_disabled: false))
    expect (crew.safeguard(id), crew.history_of(1)) == (saved, earlier)

    crew.lena.send(crew.retiring(1, "Designed out"))
    expect crew.lena.send(crew.handing(id, "Max")) fails e
      and e.message.contains("has been retired")
    crew.lena.send(crew.restoring(1))
    crew.emil.send(crew.withdrawing(id))
    expect crew.lena.send(crew.handing(id, "Max")) fails e
      and e.message.contains("has been withdrawn")
    expect crew.history_of(1)
      == earlier + ["Lena retired F1 (Designed out)", "Lena restored F1", "Emil withdrew S1.1"]
  })
}

test "a hand-over that has been undone still leaves an earlier screen out of date" {
  play(() => {
    (crew, _) = crew_and_max()
    (late_hand_over, late_edit) = (crew.handing(id, "Max"), editing(crew, 1))
    for name in ["Max", "Emil"] { crew.lena.send(crew.handing(id, name)) }
    expect crew.lena.post_call(late_hand_over).text_at("code") == "changed_elsewhere"
    expect crew.emil.post_call(late_edit).text_at("code") == "changed_elsewhere"
  })
}

test "of two leads who hand it over at once, one succeeds" (_seed: sim.Seed) {
  set_time_limit(2m)
  play(() => {
    simulate(only: [], () => {
      (crew, _) = crew_and_max()
      (lee, _) = (crew.add("Lee", Duties { lead: true }), crew.add("Noor", engineer))
      (leads, handings) =
        ([copy crew.lena, lee], [crew.handing(id, "Max"), crew.handing(id, "Noor")])
      replies = tasks.map_index(2, i => leads[i].post_call(handings[i]))
      (winner, loser) = if replies[0].status() == 200 { (0, 1) } else { (1, 0) }
      expect replies[winner].status() == 200
        and replies[loser].text_at("code") == "changed_elsewhere"
      emil_to_noor = "Lee handed S1.1 over from Emil (emil@example.com) to Noor (noor@example.com)"
      expect hand_overs(crew) == [if winner == 0 { emil_to_max } else { emil_to_noor }]
    })
  })
}

test "nobody verifies a safeguard that they have, proposed or edited" {
  play(() => {
    (crew, max) = crew_and_max()
    for name in ["Emil", "Max"] { crew.assign(name, engineer_and_verifier) }
    noor = crew.add("Noor", engineer_and_verifier)
    crew.lena.send(crew.handing(id, "Max"))
    expect max.send(crew.result(id, :passed)) fails e and e.message.contains("your own safeguard")
    _ = max.send(editing(crew, 1))
    crew.lena.send(crew.handing(id, "Noor"))
    for writer in [copy crew.emil, max] {
      expect writer.send(crew.result(id, :passed)) fails e
        and e.message.contains("that you proposed or edited")
      expect crew.to_do(writer).is_empty()
    }

    // Saving it unchanged isn't an edit, so Noor has written none of it.
    _ = noor.send(editing(crew, 1))
    crew.lena.send(crew.handing(id, "Emil"))
    noor.send(crew.result(id, :passed))
    expect crew.scores(1) == [20, 5, 5]
  })
}

const own_pass =
  "They passed this safeguard's test, so they can't have it while that pass verifies it."

test "a verified safeguard isn't handed to whoever passed it, until someone else has" {
  play(() => {
    (crew, _) = crew_and_max()
    crew.assign("Vera", engineer_and_verifier)
    val = crew.add("Val", Duties { verifier: true })
    crew.verify(id, :passed)
    earlier = crew.history_of(1)
    expect crew.lena.send(crew.handing(id, "Vera")) fails e and e.message == own_pass
    expect crew.history_of(1) == earlier and crew.scores(1) == [20, 10, 10]

    crew.lena.send(crew.handing(id, "Max"))
    expect crew.lena.send(crew.handing(id, "Vera")) fails e and e.message == own_pass

    val.send(crew.result(id, :passed))
    crew.lena.send(crew.handing(id, "Vera"))
    expect crew.summary(1).safeguards == [:verified] and crew.scores(1) == [20, 10, 10]
    expect (crew.column("Engineer"), crew.column("Verifier")) == (["Vera"], ["Val"])
    expect crew.verify(id, :passed) fails e and e.message.contains("your own safeguard")
  })
}

test "a lead can't lend their safeguard out, pass it and take it back" {
  play(() => {
    (crew, _) = crew_and_max()
    crew.assign("Lena", Duties { ..engineer_and_verifier, lead: true })
    for name in ["Lena", "Max"] { crew.lena.send(crew.handing(id, name)) }
    crew.lena.send(crew.result(id, :passed))
    expect crew.lena.send(crew.handing(id, "Lena")) fails e and e.message == own_pass
  })
}

test "a failed test, or a pass of earlier wording, keeps a safeguard from nobody" {
  outcome = each(Outcome.failed, Outcome.passed)
  play(() => {
    (crew, _) = crew_and_max()
    crew.assign("Vera", engineer_and_verifier)
    crew.verify(id, outcome)
    if outcome is :passed { crew.reword(1, "Siphoning") }
    crew.lena.send(crew.handing(id, "Vera"))
    expect crew.scores(1)[1] == 20
    expect crew.verify(id, :passed) fails e and e.message.contains("your own safeguard")

    // Going back to the words that she tested doesn't bring her pass back.
    crew.reword(1, "Free flow")
    expect crew.scores(1)[1] == 20
  })
}

test "of a pass and a hand-over to its verifier at once, one succeeds" (_seed: sim.Seed) {
  set_time_limit(2m)
  play(() => {
    simulate(only: [], () => {
      (crew, _) = crew_and_max()
      crew.assign("Vera", engineer_and_verifier)
      (people, acts) =
        ([copy crew.vera, copy crew.lena], [crew.result(id, :passed), crew.handing(id, "Vera")])
      worked = tasks.map_index(2, i => people[i].post_call(acts[i]).status() == 200)
      expect worked[0] != worked[1]
      expect (crew.safeguard(id).engineer.name, crew.scores(1)[1])
        == if worked[0] { ("Emil", 10) } else { ("Vera", 20) }
    })
  })
}

test "a hand-over makes the open request for sign-off lapse" {
  play(() => {
    (crew, _) = crew_and_max()
    quinn = crew.add_approver()
    crew.accept(1)
    crew.ask()
    signing = crew.signing()
    crew.lena.send(crew.handing(id, "Max"))
    expect crew.request()?.state == :lapsed and crew.standing(1) == "Accepted"
    expect quinn.send(signing) fails e and e.message.contains("no longer open")
  })
}

test "each baseline shows who had the safeguard when it was signed" with test_tabs {
  play(() => {
    (crew, _) = crew_and_max()
    crew.verify(id, :passed)
    crew.accept(1)
    quinn = crew.freeze()
    first_sheet = crew.lena.get("/worksheets/{crew.id}/1").body
    crew.lena.send(crew.handing(id, "Max"))

    tab = crew.open(quinn, "/baselines/1/failures/1")
    expect byline(tab) == with_emil and tab.is_visible("Proven at signing")
    expect crew.lena.get("/worksheets/{crew.id}/1").body == first_sheet
    expect crew.open(quinn, "/baselines/1/changes").is_visible(no_difference("B1"))

    crew.ask("Pilot build")
    expect quinn.send(crew.signing()) == 2
    kill()
    start([])
    expect byline(crew.open(quinn, "/failures/1")) == with_max
    crew.lena.send(crew.handing(id, "Emil"))
    expect byline(crew.open(quinn, "/baselines/2/failures/1")) == with_max
    expect column_of(crew.lena.get("/worksheets/{crew.id}/2").body, "Engineer's email")
      == ["max@example.com"]
  })
}

test "an engineer who shares the author's name is still told apart" with test_tabs {
  play(() => {
    (crew, _) = crew_and_max()
    (double, double_id) = invited("emil2", alias: "Emil")
    double.send(Server.team.ask_to_join(crew.id))
    crew.lena.send(Server.team.admit(crew.id, double_id, engineer))
    crew.lena.send(Server.safeguards.hand_over(crew.id, id, crew.seen(id), double_id))
    expect byline(crew.open(crew.lena, "/failures/1"))
      == "{with_emil} · Now with Emil (emil2@example.com)"
  })
}

test "a lead who is stopped by an edit looks again, hands it over, and hands it back"
    with test_tabs {
  play(() => {
    (crew, max) = crew_and_max()
    tab = crew.open(crew.lena, "/failures/1")
    tab.click("Hand over S1.1")
    tab.click("Max (max@example.com)")
    _ = crew.emil.send(editing(crew, 1))
    tab.click("Hand it over")
    wait(15s)
    expect hand_overs(crew).is_empty() and tab.has_text(css("dialog"), "changed since")
    expect tab.has_text(css("dialog"), "1 Improbable")

    bench = crew.open(crew.emil, "/failures/1")
    bench.click("Edit S1.1")
    bench.type("Safeguard", "Steel clamp")
    bench.set_network(:late_request(1s))
    bench.click("Save")
    tab.click("Hand it over")
    wait(15s)
    expect byline(tab) == with_max and bench.has_text(css("dialog"), not_yours)
    expect crew.safeguard(id).details == clamp(1)

    tab.click("Hand over S1.1")
    expect tab.texts(css("dialog .holder")) == ["It's now with Max (max@example.com)"]
    tab.click("Emil (emil@example.com)")
    tab.click("Hand it over")
    expect byline(tab) == with_emil
    expect max.send(editing(crew, 2)) fails e and e.message == not_yours
    _ = crew.emil.send(editing(crew, 2))
    expect hand_overs(crew) == [
      emil_to_max,
      "Lena handed S1.1 over from Max (max@example.com) to Emil (emil@example.com)",
    ]
  })
}

test "only a lead has the button, and is offered just those who can take it" with test_tabs {
  play(() => {
    (crew, max) = crew_and_max()
    for person in [copy crew.emil, max, copy crew.vera] {
      expect not crew.open(person, "/failures/1").is_visible("Hand over S1.1")
    }

    crew.assign("Lena", Duties { lead: true, engineer: true })
    tab = crew.open(crew.lena, "/failures/1")
    tab.click("Hand over S1.1")
    expect tab.texts(css("dialog .choice")) == ["Lena (lena@example.com)", "Max (max@example.com)"]

    crew.assign("Lena", Duties { lead: true })
    signed_in("admin").send(crew.disabling("Max"))
    wait(15s)
    expect tab.count(css("dialog .choice")) == 0
    expect tab.has_text(css("dialog"), "No other engineer can take it.")
    tab.click("Hand it over")
    expect hand_overs(crew).is_empty() and tab.has_text(css("dialog"), "This is required.")

    tab.click("Cancel")
    crew.emil.send(crew.withdrawing(id))
    wait(15s)
    expect not tab.is_visible("Hand over S1.1")
  })
}

test "the form says why it doesn't offer whoever passed the safeguard" with test_tabs {
  play(() => {
    (crew, _) = crew_and_max()
    crew.assign("Vera", engineer_and_verifier)
    crew.verify(id, :passed)
    tab = crew.open(crew.lena, "/failures/1")
    tab.click("Hand over S1.1")
    expect tab.texts(css("dialog .choice")) == ["Max (max@example.com)"]
    expect tab.texts(css("dialog .barred")) == [
      "Vera (vera@example.com) passed its test, and so can't have it while that pass verifies it.",
    ]

    crew.reword(1, "Siphoning")
    wait(15s)
    expect tab.texts(css("dialog .choice")) == ["Max (max@example.com)", "Vera (vera@example.com)"]
    expect tab.count(css("dialog .barred")) == 0
  })
}
