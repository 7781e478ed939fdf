// The mark on a score that rests on ratings of words that its failure no longer has.
import test_tabs { css }
import server/scenarios { TestClient }
import ../share/duties { Duties }
import ./crew { Crew }
import ./main { play }

with scenarios, test_tabs

const heading = "Ratings for earlier wording"

// Rosa, Raj and Ruth rate F1 at 1 × 2, 1 × 2 and 2 × 3. Returns Raj and Ruth.
fn rate_label(crew: Crew) -> (TestClient, TestClient) {
  (raj, ruth) =
    (crew.add("Raj", Duties { reviewer: true }), crew.add("Ruth", Duties { reviewer: true }))
  _ = crew.list_rated("Label peels", 1, 2)
  crew.rate(raj, 1, 1, 2)
  crew.rate(ruth, 1, 2, 3)
  (raj, ruth)
}

// Expects both rankings and the register to mark just these failures.
fn expect_marked(crew: Crew, titles: List<Text>) {
  tab = crew.open(crew.vera, "")
  expect tab.texts(css(".basis-proven a:has(.outdated-mark) .title")) == titles
  expect tab.texts(css(".basis-promised a:has(.outdated-mark) .title")) == titles
  tab.click("Failures")
  expect tab.texts(css("td:has(.outdated-mark) a")) == titles
  tab.close()
}

fn warnings(crew: Crew, number: Int) -> List<Text> {
  crew.open(crew.vera, "/failures/{number}").texts(css(".outdated-count"))
}

test "a reworded failure keeps its score, and is marked until every reviewer has answered" {
  play(() => {
    crew = Crew()
    (raj, ruth) = rate_label(crew)
    _ = crew.list_rated("Leak", 3, 3)
    expect_marked(crew, [])
    expect crew.scores(1) == [4, 4, 4] and crew.column(heading) == ["0", "0"]

    crew.reword(1, "Battery fire")
    expect_marked(crew, ["Battery fire"])
    expect crew.scores(1) == [4, 4, 4] and crew.column(heading) == ["3", "0"]

    crew.rate(crew.rosa, 1, 1, 2)
    expect warnings(crew, 1) == ["2 of 3 ratings are for earlier wording"]

    crew.rate(raj, 1, 1, 2)
    crew.rate(ruth, 1, 5, 3)
    expect_marked(crew, [])
    expect crew.scores(1) == [10, 10, 10] and crew.column(heading) == ["0", "0"]
    expect warnings(crew, 1).is_empty()
  })
}

test "a former reviewer's rating keeps the mark on, and an unrated failure never has it" {
  has_left = each(true, false)
  play(() => {
    crew = Crew()
    (raj, _) = rate_label(crew)
    crew.reword(1, "Battery fire")
    if has_left { crew.remove("Ruth") } else { crew.assign("Ruth", Duties {}) }

    for reviewer in [copy crew.rosa, raj] { crew.rate(reviewer, 1, 1, 2) }
    crew.reword(crew.list("Rust"), "Corrosion")
    expect_marked(crew, ["Battery fire"])
    expect crew.scores(1) == [4, 4, 4] and crew.column(heading) == ["1", ""]
    expect warnings(crew, 1) == ["1 of 3 ratings is for earlier wording"]
    expect warnings(crew, 2).is_empty()
  })
}

test "a retired failure keeps its mark in the register, and in the worksheet" {
  play(() => {
    crew = Crew()
    crew.reword(crew.list_rated("Label peels", 1, 2), "Battery fire")
    crew.lena.send(crew.retiring(1, "Designed out"))
    expect crew.open(crew.vera, "/failures").texts(css(".outdated-mark"))
      == ["Rated for earlier wording"]
    expect crew.column(heading) == ["1"]
      and warnings(crew, 1) == ["1 of 1 rating is for earlier wording"]
  })
}
