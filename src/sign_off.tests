import test_tabs { css }
import server/scenarios
import ../share/codes { SafeguardId }
import ../share/details { ReviewDetails }
import ../share/duties { Duties }
import ./crew { Crew, clamp, ready_crew, stuck_crew }
import ./main { play }

with scenarios

fn blockers(crew: Crew) -> List<Text> {
  crew.rosa.send(Server.sign_off.gate(crew.id)).readiness.blockers.map(it => {
    "F{it.number} {it.obstacles.map(obstacle => Text(obstacle.name)).join(" ")}"
  })
}

test "the team sees what stands in the way, and a lead asks once nothing does" with test_tabs {
  play(() => {
    crew = stuck_crew()
    expect crew.ask() fails e and e.message.starts_with("2 failures stand in the way")
    watching = crew.open(crew.rosa, "/baselines")
    expect watching.texts(css(".blockers .code")) == ["F1", "F3"]
    expect watching.texts(css(".blockers .why"))
      == ["It's over the limit, and isn't accepted.", "Nobody has rated it."]
    expect not watching.is_visible("Ask for sign-off")
    expect crew.open(crew.lena, "/baselines").is_disabled("Ask for sign-off")

    crew.accept(1)
    crew.rate(crew.rosa, 3, 2, 2)
    expect crew.rosa.send(Server.sign_off.ask(crew.id, "Mine")) fails e and e.kind is :forbidden
    tab = crew.open(crew.lena, "/baselines")
    tab.click("Ask for sign-off")
    tab.type("Name of the baseline", "x".repeat(121))
    tab.click("Ask")
    expect crew.request() is none
    tab.type("Name of the baseline", "Design freeze")
    tab.click("Ask")
    expect tab.is_visible("“Design freeze” is waiting for a signature")
    expect tab.has_text(css(".request"), "Asked for by Lena (lena@example.com) · Mar 1, 2027")
    expect crew.history().last() == "Lena asked for sign-off of “Design freeze”"

    _ = crew.list("Glare")
    tab.reload()
    expect tab.has_text(css(".alert"), "The request to sign “Design freeze” has lapsed")
  })
}

test "a review with no failures, or only retired ones, can't ask" with test_tabs {
  play(() => {
    crew = Crew()
    expect crew.ask() fails e and e.message.starts_with("There's nothing to sign")
    crew.lena.send(crew.retiring(crew.list_rated("Leak", 1, 1), "Designed out"))
    expect crew.ask() fails e and e.message.starts_with("There's nothing to sign")
    expect crew.open(crew.rosa, "/baselines").has_text(css(".alert"), "There's nothing to sign")

    // A retired failure stands in nobody's way, even if it was never rated.
    crew.lena.send(crew.retiring(crew.list("Rust"), "Designed out"))
    crew.lena.send(crew.restoring(1))
    expect crew.ask() succeeds
  })
}

test "a promise clears no blocker, and an acceptance doesn't stand in for a rating" {
  play(() => {
    crew = ready_crew()
    _ = crew.propose(1, 1)
    crew.lena.send(crew.revoking(1))
    expect crew.scores(1) == [20, 15, 5] and blockers(crew) == ["F1 over_limit"]
    crew.reword(1, "Siphoning")
    expect blockers(crew) == ["F1 outdated over_limit"]
    crew.accept(1)
    expect blockers(crew) == ["F1 outdated"]
    expect crew.ask() fails e and e.message.starts_with("1 failure stands in the way")
  })
}

test "any change to the review makes a request lapse" {
  which = each(0..12)
  play(() => {
    (crew, id) = (ready_crew(), SafeguardId { failure: 2, number: 1 })
    _ = crew.propose(2, 1)
    crew.lena.send(crew.retiring(crew.list("Glare"), "Designed out"))
    crew.ask()
    match which {
      0 => crew.set_limit(25)
      1 => crew.change_settings(ReviewDetails { product: "Pump 2" })
      2 => _ = crew.list("Noise")
      3 => crew.reword(2, "Drip")
      4 => crew.lena.send(crew.retiring(3, "Designed out"))
      5 => crew.lena.send(crew.restoring(4))
      6 => crew.rate(crew.rosa, 3, 2, 1)
      7 => _ = crew.propose(2, 2)
      8 => crew.revise(id, clamp(2))
      9 => crew.emil.send(crew.withdrawing(id))
      10 => crew.verify(id, :failed)
      else => crew.lena.send(crew.revoking(1))
    }

    expect crew.request()?.state == :lapsed
  })
}

test "a request outlasts changes to the team and saves that change nothing, until it's replaced" {
  play(() => {
    crew = ready_crew()
    crew.ask()
    crew.rate(crew.rosa, 3, 2, 2)
    crew.set_limit(9)
    crew.reword(2, "Leak")
    _ = crew.add("Nia", Duties {})
    crew.assign("Emil", Duties { reviewer: true })
    crew.remove("Vera")
    first = crew.request() else never
    expect first.state is :open

    crew.ask("Pilot build")
    second = crew.request() else never
    expect second.state is :open and second.name == "Pilot build" and second.id != first.id
  })
}
