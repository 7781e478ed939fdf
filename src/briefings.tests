// What an approver is told of ratings that were given for other words.
import calls { Seen }
import test_tabs { BrowserTab, css }
import server/scenarios { TestClient }
import ../share/duties { Duties }
import ./approval
import ./crew { Crew }
import ./main { play }

with scenarios, test_tabs

const reviewer = Duties { reviewer: true }

// F1 is verified at 10 and accepted. Rosa and Rui rated F2 1 × 1 and left, and once it had been
// reworded, Raj rated it 5 × 5. Lena has asked. Returns the approver too.
fn outvoted_crew() -> (Crew, TestClient) {
  crew = Crew()
  (raj, rui) = (crew.add("Raj", reviewer), crew.add("Rui", reviewer))
  crew.rate(raj, crew.list("Free flow"), 5, 4)
  crew.verify(crew.propose(1, 2), :passed)
  crew.accept(1)
  crew.rate(rui, crew.list_rated("Screen glare", 1, 1), 1, 1)
  for name in ["Rosa", "Rui"] { crew.remove(name) }

  crew.reword(2, "Air in the line")
  crew.rate(raj, 2, 5, 5)
  crew.ask()
  (crew, crew.add_approver())
}

fn listed_on(tab: BrowserTab) -> List<Text> { tab.texts(css(".request .outdated li > div")) }

const none_listed = "Every rating that counts is for its failure's current wording."

test "an approver is told that ratings of other words outvote today's, and can still sign" {
  play(() => {
    (crew, quinn) = outvoted_crew()
    expect crew.scores(2) == [5, 5, 5] and crew.standing(2) == "Within limit"
    tab = crew.open(quinn, "/baselines")
    expect listed_on(tab) == [
      "F2 Air in the line 2 of 3 ratings are for earlier wording Its proven score is 5. The current wording's ratings alone would give 25. Over the limit",
    ]
    expect not tab.is_visible(none_listed)
    tab.click("Sign")
    tab.click("Sign it")
    expect tab.texts(css(".baselines a")) == ["B1 Design freeze"]
  })
}

test "a retired failure is listed only as retired" {
  play(() => {
    (crew, quinn) = outvoted_crew()
    crew.lena.send(crew.retiring(2, "Designed out"))
    crew.ask()
    tab = crew.open(quinn, "/baselines")
    expect listed_on(tab).is_empty() and tab.is_visible(none_listed)
    expect tab.texts(css(".retired li")) == ["F2 Air in the line Designed out"]
  })
}

test "the current wording's score counts verified safeguards, and confirming ends the listing" {
  play(() => {
    crew = Crew()
    (raj, quinn) = (crew.add("Raj", reviewer), crew.add_approver())
    crew.rate(raj, crew.list_rated("Free flow", 5, 4), 5, 4)
    (clamp, _) = (crew.propose(1, 2), crew.propose(1, 1))
    crew.reword(1, "Siphoning")
    crew.rate(raj, 1, 5, 4)
    crew.verify(clamp, :passed)
    crew.accept(1)
    crew.ask()
    tab = crew.open(quinn, "/baselines")
    expect listed_on(tab) == [
      "F1 Siphoning 1 of 2 ratings is for earlier wording Its proven score is 10. The current wording's ratings alone would give 10. Over the limit",
    ]

    crew.rate(crew.rosa, 1, 5, 4)
    crew.ask()
    tab.reload()
    expect listed_on(tab).is_empty() and tab.is_visible(none_listed)
  })
}

test "they're listed by number, and a score that's just at the limit isn't marked" {
  play(() => {
    crew = Crew()
    raj = crew.add("Raj", reviewer)
    crew.reword(crew.list_rated("Glare", 4, 2), "Dim screen")
    crew.reword(crew.list_rated("Leak", 1, 3), "Drip")
    crew.rate(raj, 1, 1, 1)
    crew.rate(raj, 2, 3, 3)
    crew.ask()
    half = "1 of 2 ratings is for earlier wording"
    expect listed_on(crew.open(crew.emil, "/baselines")) == [
      "F1 Dim screen {half} Its proven score is 8. The current wording's ratings alone would give 1.",
      "F2 Drip {half} Its proven score is 9. The current wording's ratings alone would give 9.",
    ]
  })
}

// A tab that has been open since before an upgrade goes on drawing requests as its release did.
test "a page that didn't list them can't sign" {
  play(() => {
    (crew, quinn) = outvoted_crew()
    seen = Seen.of(Text(crew.request()?.id else ""))
    for signing in [
      Server.approval.sign(crew.id, seen),
      Server.approval.sign(crew.id, seen, shown_outdated: [1]),
    ] {
      expect quinn.send(signing) fails e and e.message.contains("Reload it")
    }

    expect crew.request()?.state == :open
  })
}
