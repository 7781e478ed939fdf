import sim
import tasks
import test_tabs { css }
import server/scenarios { wait }
import ../share/duties { Duties }
import ./crew { Crew }
import ./main { play }

with scenarios

test "a reviewer rates a failure, and a second rating replaces their first" with test_tabs {
  play(() => {
    crew = Crew()
    tab = crew.open(crew.rosa, "/failures/{crew.list("Free flow")}")
    expect tab.count(css(".score")) == 0
    tab.click("Rate this failure")
    tab.click("4 Critical")
    tab.click("Save rating")
    expect crew.summary(1).risk is none and tab.count(css(".field-error")) == 1

    tab.click("3 Occasional")
    tab.click("Save rating")
    expect tab.texts(css(".workings .score")) == ["12", "12", "12"]
    tab.click("Change my rating")
    tab.click("2 Remote")
    tab.click("Save rating")
    expect tab.texts(css(".workings .score")) == ["8", "8", "8"]
    expect tab.texts(css(".rating .levels")) == ["4 Critical · 2 Remote"]
  })
}

test "the panel shows its highest seriousness, its middle likelihood and its split" with test_tabs {
  play(() => {
    crew = Crew()
    number = crew.list("Free flow")
    crew.rate(crew.rosa, number, 3, 5)
    crew.rate(crew.add("Raj", Duties { reviewer: true }), number, 4, 1)
    crew.rate(crew.add("Ruth", Duties { reviewer: true }), number, 3, 2)
    tab = crew.open(crew.emil, "/failures/1")
    expect tab.texts(css(".workings .formula"))[0] == "4 Critical × 2 Remote"
    expect tab.texts(css(".votes"))
      == ["–", "–", "2 votes", "1 vote", "–", "1 vote", "1 vote", "–", "–", "1 vote"]
    expect tab.texts(css(".taken .level")) == ["4 Critical", "2 Remote"]
    expect tab.texts(css(".spread .badge")) == ["Split from 1 to 5"]
    expect not tab.is_visible("Rate this failure")
  })
}

test "a rating stands when its failure is reworded, and its reviewer can confirm it"
    with test_tabs {
  play(() => {
    crew = Crew()
    crew.reword(crew.list_rated("Free flow", 5, 4), "Overdose")
    tab = crew.open(crew.rosa, "/failures/1")
    expect tab.is_visible("Rated before it was reworded") and crew.scores(1) == [20, 20, 20]
    tab.click("Confirm my rating")
    tab.click("Save rating")
    expect not tab.is_visible("Rated before it was reworded")
  })
}

test "only a reviewer can rate, and only the words and the rating that they last saw" {
  play(() => {
    crew = Crew()
    crew.reword(crew.list("Free flow"), "Overdose")
    low: RatingDetails? = RatingDetails { seriousness: 1, likelihood: 1 }
    first_rating = Server.ratings.rate(crew.id, 1, Seen.of(2), Edit.of(none, low))
    for person in [copy crew.lena, copy crew.emil, copy crew.vera] {
      expect person.send(first_rating) fails e and e.kind is :forbidden
    }

    of_old_words = Server.ratings.rate(crew.id, 1, Seen.of(1), Edit.of(none, low))
    expect crew.rosa.send(of_old_words) fails e and e.code == "changed_elsewhere"
    crew.rate(crew.rosa, 1, 5, 4)
    expect crew.rosa.send(first_rating) fails e and e.code == "changed_elsewhere"
  })
}

test "removing a reviewer doesn't lower a score" {
  play(() => {
    crew = Crew()
    crew.rate(crew.add("Raj", Duties { reviewer: true }), crew.list_rated("Free flow", 2, 2), 5, 4)
    crew.remove("Raj")
    expect crew.scores(1) == [20, 20, 20]
  })
}

test "a level that's off the scale is refused, even without the page" {
  play(() => {
    crew = Crew()
    _ = crew.list("Free flow")
    (level, is_on_scale) = each((0, false), (6, false), (5, true))
    change: Text = "\{\"was\":null,\"now\":\{\"seriousness\":{level},\"likelihood\":1}}"
    body: Text = "\{\"review_id\":\"{crew.id}\",\"number\":1,\"revision\":1,\"change\":{change}}"
    _ = crew.rosa.post("/_calls/ratings/rate", body)
    expect (crew.summary(1).risk is not none) == is_on_scale
  })
}

test "reviewers who rate at the same moment all count" (_seed: sim.Seed) {
  play(() => {
    simulate(only: [], () => {
      crew = Crew()
      number = crew.list("Free flow")
      panel = ["Raj", "Ruth", "Rui"].map(name => crew.add(name, Duties { reviewer: true }))
      _ = tasks.map_index(3, i => crew.rate(panel[i], number, i + 2, i + 1))
      expect crew.scores(number) == [8, 8, 8] and crew.dossier(crew.lena, number).ratings.size == 3
    })
  })
}

test "a reviewer is stopped if the failure was reworded while their screen stood open"
    with test_tabs {
  play(() => {
    crew = Crew()
    tab = crew.open(crew.rosa, "/failures/{crew.list("Label peels")}")
    crew.reword(1, "Battery fire")
    wait(15s)
    tab.click("Rate this failure")
    tab.click("1 Negligible")
    tab.click("2 Remote")
    tab.click("Save rating")
    expect crew.scores(1).is_empty() and tab.has_text(css("dialog"), "changed since")
  })
}

test "a panel is split when it's two levels apart, and not when it's one" with test_tabs {
  play(() => {
    crew = Crew()
    crew.rate(crew.add("Raj", Duties { reviewer: true }), crew.list("Free flow"), 5, 4)
    _ = crew.propose(1, 2)
    crew.rate(crew.rosa, 1, 3, 3)
    tab = crew.open(crew.emil, "/failures/1")
    expect tab.texts(css(".spread figcaption"))
      == ["Seriousness The highest counts Split from 3 to 5", "Likelihood The middle counts"]
    expect tab.texts(css(".workings .score")) == ["20", "20", "10"]
  })
}
