import calls { Edit, Seen }
import test_tabs { css }
import server/scenarios
import ../share/details { ReviewDetails }
import ../share/duties { Duties }
import ./account { new_user }
import ./crew { Crew, clamp }
import ./main { play }
import ./reviews

test "the older entries start where the newest fifty end" with scenarios, test_tabs {
  play(() => {
    ann = new_user("ann")
    id = ann.send(Server.reviews.start(ReviewDetails { product: "v0" }))
    for n in 1..=51 {
      change = Edit.of(ReviewDetails { product: "v{n - 1}" }, ReviewDetails { product: "v{n}" })
      _ = ann.send(Server.reviews.update(id, change))
    }

    tab = ann.open_tab("/reviews/{id}/history")
    newest = tab.texts(css(".detail"))
    expect newest.size == 50 and newest[49].starts_with("Product: v2 ")
    tab.click("Older entries")
    expect tab.texts(css(".summary"))
      == ["ann (ann@example.com) changed the settings", "ann (ann@example.com) started the review"]
  })
}

// The rules cover an entry's kind and its failure. Only its words say which safeguard it's about.
test "each entry says what was done, in the words of its day" with scenarios {
  play(() => {
    crew = Crew()
    for title in ["Glare", "Rust"] { _ = crew.list(title) }
    number = crew.list_rated("Leak", 5, 4)
    (first, second) = (crew.propose(number, 3), crew.propose(number, 2))
    crew.verify(second, :failed)
    crew.revise(second, clamp(1))
    crew.verify(second, :passed)
    crew.lena.send(crew.withdrawing(first))
    crew.reword(number, "Drip")
    crew.lena.send(crew.retiring(number, "Designed out"))
    crew.lena.send(crew.restoring(number))

    design = "Safeguard: Spring clamp\nTest: Open the door 500 times\nExpected likelihood:"
    expect crew.history_of(number) == [
      "Emil listed F3 (Failure: Leak)",
      "Rosa rated F3: seriousness 5, likelihood 4",
      "Emil proposed S3.1 ({design} 3 Occasional)",
      "Emil proposed S3.2 ({design} 2 Remote)",
      "Vera recorded that S3.2 failed its test (Report 7)",
      "Emil edited S3.2, which cancelled its test result ({design} 1 Improbable)",
      "Vera recorded that S3.2 passed its test (Report 7)",
      "Lena withdrew S3.1",
      "Emil reworded F3 (Failure: Drip)",
      "Lena retired F3 (Designed out)",
      "Lena restored F3",
    ]
  })
}

test "an entry about the team says whose place changed, and to what" with scenarios {
  play(() => {
    crew = Crew()
    crew.assign("Emil", Duties { engineer: true, verifier: true })
    crew.remove("Vera")
    entries = crew.history()
    expect entries[entries.size - 3..] == [
      "Lena added Vera (vera@example.com) to the team (Verifier)",
      "Lena changed the duties of Emil (emil@example.com) (Engineer, Verifier)",
      "Lena removed Vera (vera@example.com) from the team",
    ]
  })
}
