import test_tabs { css }
import server/scenarios { anonymous, kill, start, wait }
import ../share/codes { SafeguardId }
import ../share/details { ReviewDetails }
import ../share/duties { Duties }
import ./account { signed_in }
import ./comparison
import ./crew { Crew, busy_crew, cells_of, column_of, ready_crew }
import ./main { play }

with scenarios

fn sheet_of(crew: Crew, number: Int) -> Text {
  crew.lena.get("/worksheets/{crew.id}/{number}").body
}

// Renames the product, raises the limit, rewords F1 and withdraws S1.1.
fn move_on(crew: Crew) {
  crew.change_settings(ReviewDetails { product: "Pump 2", limit: 15 })
  crew.reword(1, "Siphoning")
  id = SafeguardId { failure: 1, number: 1 }
  crew.emil.send(crew.withdrawing(id))
}

test "a baseline's worksheet has the acceptance, and the signature on every row" {
  play(() => {
    crew = ready_crew()
    quinn = crew.add_approver()
    crew.ask()
    wait(24h)
    _ = quinn.send(crew.signing())
    sheet = sheet_of(crew, 1)
    expect cells_of(sheet)[0]
      .join(",")
      .ends_with(
        "Accepted by,Reason for acceptance,Reason for retiring,Baseline,Signed by,Signed at"
      )
    expect column_of(sheet, "Standing") == ["Accepted", "Within limit", "Within limit"]
    expect column_of(sheet, "Proven score") == ["15", "9", "4"]
    expect column_of(sheet, "Accepted by") == ["lena@example.com", "", ""]
    expect column_of(sheet, "Reason for acceptance") == ["The benefit outweighs it", "", ""]
    expect column_of(sheet, "Baseline") == List.filled(3, Text("B1 Design freeze"))
    expect column_of(sheet, "Signed by") == List.filled(3, Text("quinn@example.com"))
    expect column_of(sheet, "Signed at").all(at => at.starts_with("2027-03-02T09:0"))
  })
}

test "a baseline has what an observer saw on the day, for a failure of each kind" {
  play(() => {
    crew = busy_crew()
    olu = crew.add("Olu", Duties {})
    crew.rate(crew.rosa, 6, 1, 1)
    crew.accept(3)
    crew.set_limit(12)
    crew.accept(3)
    crew.reword(2, "Siphoning")
    crew.rate(crew.add("Raj", Duties { reviewer: true }), 2, 5, 5)
    crew.accept(2)
    crew.vera.send(crew.result(SafeguardId { failure: 2, number: 1 }, :passed))
    _ = crew.freeze()

    signed = olu.send(Server.baselines.one(crew.id, 1))
    expect signed.standings == olu.send(Server.rankings.standings(crew.id))
    expect signed.failures == olu.send(Server.register.list(crew.id))
    for number in 1..=7 {
      expect olu.send(Server.baselines.failure(crew.id, 1, number)).dossier
        == Dossier { ..crew.dossier(olu, number), change_count: 0 }
    }

    expect cells_of(sheet_of(crew, 1)).map(row => row[..row.size - 3].join("|"))
      == cells_of(olu.get("/worksheets/{crew.id}").body).map(row => row.join("|"))
  })
}

test "a baseline is the same after more work, another baseline and a restart" {
  play(() => {
    crew = ready_crew()
    quinn = crew.freeze()
    (whole, first) = (Server.baselines.one(crew.id, 1), Server.baselines.failure(crew.id, 1, 1))
    signed = (crew.rosa.send(whole), crew.rosa.send(first), sheet_of(crew, 1))

    move_on(crew)
    crew.rate(crew.rosa, 1, 3, 3)
    crew.ask("Pilot build")
    expect quinn.send(crew.signing()) == 2
    crew.remove("Quinn")
    kill()
    start([])

    expect (crew.rosa.send(whole), crew.rosa.send(first), sheet_of(crew, 1)) == signed
    expect column_of(sheet_of(crew, 2), "Failure") == ["Siphoning", "Leak", "Rust"]
    for outsider in [copy quinn, signed_in("admin")] {
      expect outsider.send(whole) fails e and e.kind is :not_found
      expect outsider.send(first) fails e and e.kind is :not_found
      expect outsider.send(Server.baselines.list(crew.id)) fails e and e.kind is :not_found
      expect outsider.send(Server.comparison.with_today(crew.id, 1)) fails e
        and e.kind is :not_found
      expect outsider.get("/worksheets/{crew.id}/1").status() == 404
    }

    expect anonymous().get("/worksheets/{crew.id}/1").status() == 401
    expect crew.lena.get("/worksheets/{crew.id}/3").status() == 404
  })
}

test "the team opens a baseline, and sees everything as it was" with test_tabs {
  play(() => {
    crew = ready_crew()
    expect crew.open(crew.rosa, "/baselines").is_visible("Nothing has been signed yet.")
    quinn = crew.add_approver()
    crew.ask()
    wait(24h)
    _ = quinn.send(crew.signing())
    move_on(crew)
    crew.remove("Quinn")

    tab = crew.open(crew.lena, "/baselines")
    tab.click("B1 Design freeze")
    facts = tab.texts(css(".signed-facts dd"))
    expect facts[0].starts_with("Lena (lena@example.com) · Mar 1, 2027")
    expect facts[1].starts_with("Quinn (quinn@example.com) · Mar 2, 2027")
    expect facts[2..] == ["Infusion pump", "9"]
    expect tab.texts(css(".stats dd")) == ["1", "1 accepted", "1", "0", "0"]
    for basis in ["proven", "promised"] {
      expect tab.texts(css(".basis-{basis} .title")) == ["Free flow", "Leak", "Rust"]
      expect tab.texts(css(".basis-{basis} .score")) == ["15", "9", "4"]
    }

    expect tab.count(css(".accepted-mark")) == 2
    expect tab.texts(css("td .status")) == ["Accepted", "Within limit", "Within limit"]
    expect tab.attribute("Download worksheet", "href") == "/worksheets/{crew.id}/1"
    expect tab.attribute(css("td a", text: "Leak"), "href")
      == "/reviews/{crew.id}/baselines/1/failures/2"

    tab.click(css(".basis-proven li:first-child a"))
    expect tab.texts(css("h1")) == ["Free flow"]
      and tab.texts(css(".score.over")) == ["20", "15", "15"]
    expect tab.texts(css(".safeguard .badge")) == ["Verified"]
    expect tab.has_text(css(".safeguard"), "Vera (vera@example.com) recorded that it passed")
    expect tab.has_text(css(".rating"), "Rosa (rosa@example.com)")
    expect tab.texts(css(".acceptance p")) == ["Accepted", "The benefit outweighs it"]
    expect tab.count(css("main button")) == 0
    tab.click("See it as it is now")
    expect tab.texts(css("h1")) == ["Siphoning"]
  })
}

test "one rating of the current wording is enough, and the baseline marks the others"
    with test_tabs {
  play(() => {
    crew = ready_crew()
    crew.reword(2, "Drip")
    crew.remove("Rosa")
    expect crew.ask() fails e and e.message.starts_with("1 failure stands in the way")
    expect crew.open(crew.emil, "/baselines").texts(css(".blockers td"))
      == ["F2 Drip", "It has no rating for its current wording."]

    crew.rate(crew.add("Nia", Duties { reviewer: true }), 2, 3, 2)
    expect crew.scores(2) == [9, 9, 9]
    _ = crew.freeze()
    tab = crew.open(crew.emil, "/baselines/1")
    expect tab.count(css("li:nth-child(2) .outdated-mark")) == 2
      and tab.count(css(".outdated-mark")) == 3
    tab.click(css("td a", text: "Drip"))
    expect tab.is_visible("1 of 2 ratings is for earlier wording")
    expect column_of(sheet_of(crew, 1), "Ratings for earlier wording") == ["0", "1", "0"]
  })
}

test "a baseline's screens say “at signing”, and the others “today”" with test_tabs {
  play(() => {
    crew = ready_crew()
    _ = crew.freeze()
    for (start, time) in [("/baselines/1", "at signing"), ("", "today")] {
      tab = crew.open(crew.rosa, start)
      expect tab.texts(css(".stats dt"))[0] == "Over the limit of 9 {time}"
      expect tab.texts(css(".ladders h2")) == ["Proven {time}", "If every promise holds"]
      expect tab.attribute(css("ol.basis-proven"), "aria-label") == "Proven {time}"
      tab.click(css("ol.basis-proven li:first-child a"))
      expect tab.texts(css(".workings h2"))
        == ["Panel's rating", "Proven {time}", "If every promise holds"]
    }

    for screen in ["/baselines/1", "/baselines/1/failures/1"] {
      shown = crew.open(crew.rosa, screen).screen()
      expect not shown.replace("Compare with today", "").contains("today")
    }
  })
}
