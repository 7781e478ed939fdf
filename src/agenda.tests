import test_tabs { css }
import server/scenarios
import ./account { new_user }
import ./crew { Crew, busy_crew, every_duty }
import ./main { play }
import ./team

with scenarios

test "each duty has its own jobs, and nobody is asked to verify their own work" {
  play(() => {
    crew = busy_crew()
    crew.reword(5, "Drip")
    expect crew.to_do(crew.rosa) == ["confirm F5", "rate F6"]
    expect crew.to_do(crew.vera) == ["verify S3.1", "verify S3.2"]
    expect crew.to_do(crew.emil) == ["propose F4", "rework S4.1"]
    expect crew.to_do(crew.lena).is_empty()
    crew.assign("Emil", every_duty)
    expect crew.to_do(crew.emil) == [
      "rate F3", "rate F4", "propose F4", "rework S4.1", "rate F5", "rate F1", "rate F2", "rate F6",
    ]
  })
}

test "a verifier goes from their reviews to their jobs, and on to a failure" with test_tabs {
  play(() => {
    crew = busy_crew()
    crew.verify(crew.propose(4, 3), :passed)
    tab = crew.vera.open_tab("/")
    expect tab.texts(css(".review-card .status"))
      == ["1 over the limit", "1 not rated", "2 for you to do"]
    expect tab.is_visible("6 failures")
    tab.click("Infusion pump")
    expect tab.texts(css("nav .badge")) == ["2"]
    tab.click(css("nav .badge"))
    expect tab.texts(css("main h2")) == ["Test these safeguards"]
    expect tab.texts(css("main small"))
      == ["S3.1 · Against “Overdose”", "S3.2 · Against “Overdose”"]
    expect tab.texts(css("main .score")) == ["20", "20"]
    tab.click(css("main li:first-child a"))
    expect tab.texts(css("h1")) == ["Overdose"]
  })
}

test "a lead has nothing to do until someone asks to join" with test_tabs {
  play(() => {
    crew = Crew()
    tab = crew.open(crew.lena, "/to-do")
    expect tab.is_visible("Nothing is waiting for you.") and tab.count(css("nav .badge")) == 0
    new_user("Nia").send(Server.team.ask_to_join(crew.id))
    tab.reload()
    expect tab.is_visible("Nia has asked to join") and tab.texts(css("nav .badge")) == ["1"]
    tab.visit("/")
    expect tab.texts(css(".review-card .status")) == ["1 for you to do"]
  })
}

test "engineers are asked for safeguards until one promises to meet the limit" {
  play(() => {
    crew = Crew()
    _ = crew.propose(crew.list_rated("Overdose", 4, 5), 3)
    expect crew.to_do(crew.emil) == ["propose F1"]
    _ = crew.propose(1, 2)
    expect crew.to_do(crew.emil).is_empty()
  })
}

test "nobody is asked for a safeguard against a failure that's already least likely"
    with test_tabs {
  play(() => {
    crew = Crew()
    _ = crew.propose(crew.list_rated("Free flow", 5, 4), 2)
    crew.set_limit(4)
    _ = crew.list_rated("Overdose", 5, 1)
    expect crew.standing(2) == "Over limit" and crew.scores(2) == [5, 5, 5]
    expect crew.to_do(crew.emil) == ["propose F1"]

    expect crew.open(crew.emil, "/failures/1").is_visible("Propose a safeguard")
    tab = crew.open(crew.emil, "/failures/2")
    expect not tab.is_visible("Propose a safeguard")
    expect tab.is_visible(
      "The panel already gives this the lowest likelihood, so no safeguard could lower it."
    )
  })
}
