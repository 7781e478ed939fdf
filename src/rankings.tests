import test_tabs { css }
import server/scenarios { becomes_true }
import ../share/codes { SafeguardId }
import ./crew { Crew, busy_crew }
import ./main { play }

with scenarios

test "the two rankings put the same failures in their own orders" with test_tabs {
  play(() => {
    crew = busy_crew()
    tab = crew.open(crew.rosa, "")
    expect tab.texts(css(".basis-proven .title"))
      == ["Overdose", "Flat battery", "Leak", "Free flow", "Glare"]
    expect tab.texts(css(".basis-proven .score")) == ["20", "12", "9", "5", "5"]
    expect tab.texts(css(".basis-proven .place")) == ["1", "2", "3", "4", "4"]

    expect tab.texts(css(".basis-promised .title"))
      == ["Flat battery", "Leak", "Free flow", "Glare", "Overdose"]
    expect tab.texts(css(".basis-promised .score")) == ["12", "9", "5", "5", "4"]
    expect tab.texts(css(".basis-promised .place")) == ["1", "2", "3", "3", "5"]
    expect tab.texts(css(".basis-promised small"))[4] == "F3 · 4 × 1 · 16 lower, untested"
    expect tab.texts(css(".basis-proven small"))[3] == "F2 · 5 × 1 · 15 lower, verified"
    expect tab.texts(css(".score.over")) == ["20", "12", "12"]
    expect tab.texts(css(".score.unproven")) == ["4"]

    // Rows are 10 high, so this joins the middle of the first to the middle of the fifth.
    expect tab.attribute(css("path.on-promise"), "d") == "M 0 5 C 50 5 50 45 100 45"
  })
}

test "the totals leave out what's retired, and follow a test as it's recorded" with test_tabs {
  play(() => {
    crew = busy_crew()
    tab = crew.open(crew.rosa, "")
    expect tab.texts(css(".stats dd")) == ["2", "0 accepted", "1", "2", "1"]
    crew.verify(SafeguardId { failure: 3, number: 1 }, :passed)
    expect becomes_true(
      15s,
      () => tab.texts(css(".stats dd")) == ["2", "0 accepted", "1", "1", "1"],
    )
    expect tab.texts(css(".basis-proven .score")) == ["12", "12", "9", "5", "5"]
  })
}

test "a review with no ratings has no rankings, and says so" with test_tabs {
  play(() => {
    crew = Crew()
    _ = crew.list("Leak")
    tab = crew.open(crew.rosa, "")
    expect tab.texts(css(".stats dd")) == ["0", "0 accepted", "0", "0", "1"]
    expect tab.count(css(".score")) == 0
      and tab.has_text(css(".empty"), "once a reviewer has rated")
  })
}

test "the register has every failure, with its scores and its standing" with test_tabs {
  play(() => {
    crew = busy_crew()
    tab = crew.open(crew.rosa, "/failures")
    expect tab.texts(css("td .score")) == ["5", "5", "5", "5", "20", "4", "12", "12", "9", "9"]
    expect tab.texts(css("td .progress"))
      == ["None", "1 verified", "2 untested", "1 failed", "None", "None", "1 untested"]
    expect tab.texts(css("td .status")) == [
      "Within limit", "Within limit", "Over limit", "Over limit", "Within limit", "Not rated",
      "Retired",
    ]
  })
}

test "the register colors each standing that calls for it" with test_tabs {
  play(() => {
    crew = busy_crew()
    crew.accept(3)
    tab = crew.open(crew.rosa, "/failures")
    expect tab.texts(css("td .status.danger")) == ["Over limit"]
    expect tab.texts(css("td .status.primary")) == ["Accepted"]
    expect tab.texts(css("td .status.success")) == List.filled(3, Text("Within limit"))
  })
}

test "each map has each failure in its square, and hatches those over the limit" with test_tabs {
  play(() => {
    crew = busy_crew()
    tab = crew.open(crew.rosa, "")

    // The squares are read like text, from likelihood 5 and seriousness 1.
    expect tab.texts(css(".map-proven .square")).chunks(5).map(row => row.join(","))
      == ["F1,,,F3,", ",,F4,,", ",,F5,,", ",,,,", ",,,,F2"]
    expect tab.texts(css(".map-promised .square")).chunks(5).map(row => row.join(","))
      == ["F1,,,,", ",,F4,,", ",,F5,,", ",,,,", ",,,F3,F2"]
    expect tab.count(css(".map-proven .too-high")) == 10
    expect tab.texts(css(".too-high a")) == ["F3", "F4", "F4"]
    expect tab.texts(css(".square .on-promise")) == ["F3"]
  })
}

test "a new limit changes what's over it on every screen" with test_tabs {
  play(() => {
    crew = busy_crew()
    tab = crew.open(crew.lena, "")
    tab.click("Settings")
    tab.type("Highest acceptable score", "12")
    tab.click("Save")
    expect tab.texts(css(".stats dd")) == ["1", "0 accepted", "0", "2", "1"]
    expect tab.texts(css(".score.over")) == ["20"] and tab.texts(css(".too-high a")) == ["F3"]
    tab.click("Failures")
    expect tab.texts(css(".score.over")) == ["20"]
    tab.click("Flat battery")
    expect tab.count(css(".score")) == 3 and tab.count(css(".score.over")) == 0
    tab.visit("/")
    expect tab.is_visible("1 over the limit")
  })
}
