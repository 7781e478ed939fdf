import calls { Edit }
import test_tabs { BrowserTab, css }
import server/scenarios
import ../share/codes { SafeguardId }
import ../share/details { FailureDetails, ReviewDetails, SafeguardDetails }
import ./crew { Crew, clamp, ready_crew }
import ./failures
import ./main { play }

with scenarios

pub fn differing_rows(tab: BrowserTab) -> List<Text> {
  tab.texts(css(".differences td")).chunks(6).map(row => row.join(" | "))
}

pub fn no_difference(code: Str) -> Text {
  "No setting, failure wording, score or standing differs from {code}. Safeguards aren't compared."
}

test "a comparison has the settings and the failures that differ, and no others" with test_tabs {
  play(() => {
    crew = ready_crew()
    _ = crew.freeze()
    tab = crew.open(crew.rosa, "/baselines/1")
    tab.click("Compare with today")
    expect tab.is_visible(no_difference("B1"))

    crew.set_limit(15)
    crew.lena.send(crew.retiring(3, "Designed out"))
    _ = crew.list("Glare")
    tab.reload()
    expect not tab.is_visible(no_difference("B1"))
    expect tab.texts(css(".settings dt")) == ["Highest acceptable score"]
    expect tab.texts(css(".settings dd")) == ["9 → 15"]
    expect differing_rows(tab) == [
      "F1 Free flow | 5 | 20 | 15 | 15 | Accepted → Within limit",
      "F3 Rust | 2 | 4 | 4 | 4 | Within limit → Retired",
      "F4 Glare New | – | – | – | – | Not rated",
    ]
  })
}

test "one score or one part of the wording is enough to differ, but not a change that's undone"
    with test_tabs {
  play(() => {
    crew = ready_crew()
    _ = crew.propose(crew.list_rated("Glare", 2, 4), 1)
    _ = crew.freeze()
    for title in ["Drip", "Leak"] { crew.reword(2, title) }
    for likelihood in [1, 2] { crew.rate(crew.rosa, 3, 2, likelihood) }
    tab = crew.open(crew.rosa, "/baselines/1/changes")
    expect tab.is_visible(no_difference("B1"))

    _ = crew.propose(1, 1)
    harmful = FailureDetails { title: "Leak", harm: "Underdose" }
    _ = crew.lena.send(
      Server.failures.reword(crew.id, 2, Edit.of(crew.summary(2).details, harmful))
    )
    crew.verify(SafeguardId { failure: 4, number: 1 }, :passed)
    tab.reload()
    expect tab.count(css(".settings")) == 0
    expect differing_rows(tab) == [
      "F1 Free flow | 5 | 20 | 15 | 15 → 5 | Accepted",
      "F2 Leak Harm (blank) → Underdose | 3 | 9 | 9 | 9 | Within limit",
      "F4 Glare | 2 | 8 | 8 → 2 | 2 | Within limit",
    ]
  })
}

test "a panel's score or a seriousness differs, even if the proven and promised scores don't"
    with test_tabs {
  play(() => {
    crew = Crew()
    crew.verify(crew.propose(crew.list_rated("Free flow", 5, 4), 2), :passed)
    crew.accept(1)
    _ = crew.list_rated("Leak", 2, 4)
    quinn = crew.freeze()
    crew.rate(crew.rosa, 1, 5, 5)
    crew.rate(crew.rosa, 2, 4, 2)
    crew.ask("Pilot build")
    for screen in ["/baselines", "/baselines/1/changes"] {
      tab = crew.open(quinn, screen)
      expect differing_rows(tab) == [
        "F1 Free flow | 5 | 20 → 25 | 10 | 10 | Accepted",
        "F2 Leak | 2 → 4 | 8 | 8 | 8 | Within limit",
      ]
      expect tab.texts(css(".differences th"))
        == ["Failure", "Seriousness", "Panel's score", "Proven", "Promised", "Standing"]
    }

    crew.rate(crew.rosa, 1, 5, 4)
    crew.rate(crew.rosa, 2, 2, 4)
    crew.ask("Pilot build")
    for screen in ["/baselines", "/baselines/1/changes"] {
      expect crew.open(quinn, screen).is_visible(no_difference("B1"))
    }
  })
}

test "each baseline is compared by itself, and a change of settings alone is a difference"
    with test_tabs {
  play(() => {
    crew = ready_crew()
    quinn = crew.freeze()
    crew.change_settings(ReviewDetails { product: "Pump 2", scope: "At home" })
    crew.ask("Pilot build")
    _ = quinn.send(crew.signing())
    expect crew.open(quinn, "/baselines/2/changes").is_visible(no_difference("B2"))
    tab = crew.open(quinn, "/baselines/1/changes")
    expect tab.texts(css(".settings dd")) == ["Infusion pump → Pump 2", "(blank) → At home"]
    expect tab.count(css(".empty")) == 0 and differing_rows(tab).is_empty()
  })
}

test "an approver is told that a redesigned safeguard wouldn't show as a difference"
    with test_tabs {
  play(() => {
    (crew, id) = (ready_crew(), SafeguardId { failure: 1, number: 1 })
    quinn = crew.freeze()
    crew.revise(id, SafeguardDetails { ..clamp(3), title: "Steel clamp" })
    crew.verify(id, :passed)
    crew.accept(1)
    crew.ask("Pilot build")
    expect crew.open(quinn, "/baselines").texts(css(".differences p")) == [no_difference("B1")]
  })
}

test "a failure that was signed retired and unrated isn't new once it's restored" with test_tabs {
  play(() => {
    crew = Crew()
    crew.verify(crew.propose(crew.list_rated("Free flow", 5, 4), 2), :passed)
    crew.accept(1)
    crew.lena.send(crew.retiring(crew.list("Leak"), "Designed out"))
    _ = crew.freeze()
    crew.lena.send(crew.restoring(2))
    crew.rate(crew.rosa, 2, 2, 3)
    expect differing_rows(crew.open(crew.rosa, "/baselines/1/changes"))
      == ["F2 Leak | – → 2 | – → 6 | – → 6 | – → 6 | Retired → Within limit"]
  })
}
