import server/scenarios { anonymous, kill, start, wait }
import ../share/codes { SafeguardId }
import ../share/details { ReviewDetails }
import ../share/duties { Duties }
import ./account { signed_in }
import ./crew { Crew, busy_crew, cells_of, column_of, ready_crew }
import ./main { play }
import ./safeguards
import ./team

with scenarios

fn sheet_of(crew: Crew, number: Int) -> Text {
  crew.lena.get("/worksheets/{crew.id}/{number}").body
}

// Renames the product, raises the limit, rewords F1 and withdraws S1.1.
fn move_on(crew: Crew) {
  crew.change_settings(ReviewDetails { product: "Pump 2", limit: 15 })
  crew.reword(1, "Siphoning")
  id = SafeguardId { failure: 1, number: 1 }
  crew.emil.send(Server.safeguards.withdraw(crew.id, id, crew.seen(id)))
}

test "a baseline's worksheet has the acceptance, and the signature on every row" {
  play(() => {
    crew = ready_crew()
    quinn = crew.add_approver()
    crew.ask()
    wait(24h)
    _ = quinn.send(crew.signing())
    sheet = sheet_of(crew, 1)
    expect cells_of(sheet)[0]
      .join(",")
      .ends_with("Accepted by,Reason for acceptance,Baseline,Signed by,Signed at")
    expect column_of(sheet, "Standing") == ["Accepted", "Within limit", "Within limit"]
    expect column_of(sheet, "Proven score") == ["15", "9", "4"]
    expect column_of(sheet, "Accepted by") == ["lena@example.com", "", ""]
    expect column_of(sheet, "Reason for acceptance") == ["The benefit outweighs it", "", ""]
    expect column_of(sheet, "Baseline") == List.filled(3, Text("B1 Design freeze"))
    expect column_of(sheet, "Signed by") == List.filled(3, Text("quinn@example.com"))
    expect column_of(sheet, "Signed at").all(at => at.starts_with("2027-03-02T09:0"))
  })
}

test "a baseline has what an observer saw on the day, for a failure of each kind" {
  play(() => {
    crew = busy_crew()
    olu = crew.add("Olu", Duties {})
    crew.rate(crew.rosa, 6, 1, 1)
    crew.accept(3)
    crew.set_limit(12)
    crew.accept(3)
    crew.reword(2, "Siphoning")
    crew.rate(crew.add("Raj", Duties { reviewer: true }), 2, 5, 5)
    crew.accept(2)
    crew.vera.send(crew.result(SafeguardId { failure: 2, number: 1 }, :passed))
    _ = crew.freeze()

    signed = olu.send(Server.baselines.one(crew.id, 1))
    expect signed.standings == olu.send(Server.rankings.standings(crew.id))
    expect signed.failures == olu.send(Server.register.list(crew.id))
    for number in 1..=7 {
      expect olu.send(Server.baselines.failure(crew.id, 1, number)).dossier
        == Dossier { ..crew.dossier(olu, number), change_count: 0 }
    }

    expect cells_of(sheet_of(crew, 1)).map(row => row[..row.size - 3].join("|"))
      == cells_of(olu.get("/worksheets/{crew.id}").body).map(row => row.join("|"))
  })
}

test "a baseline is the same after more work, another baseline and a restart" {
  play(() => {
    crew = ready_crew()
    quinn = crew.freeze()
    (whole, first) = (Server.baselines.one(crew.id, 1), Server.baselines.failure(crew.id, 1, 1))
    signed = (crew.rosa.send(whole), crew.rosa.send(first), sheet_of(crew, 1))

    move_on(crew)
    crew.rate(crew.rosa, 1, 3, 3)
    crew.ask("Pilot build")
    expect quinn.send(crew.signing()) == 2
    crew.lena.send(Server.team.remove(crew.id, crew.teammate("Quinn").id))
    kill()
    start([])

    expect (crew.rosa.send(whole), crew.rosa.send(first), sheet_of(crew, 1)) == signed
    expect column_of(sheet_of(crew, 2), "Failure") == ["Siphoning", "Leak", "Rust"]
    for outsider in [copy quinn, signed_in("admin")] {
      expect outsider.send(whole) fails e and e.kind is :not_found
      expect outsider.send(first) fails e and e.kind is :not_found
      expect outsider.send(Server.baselines.list(crew.id)) fails e and e.kind is :not_found
      expect outsider.get("/worksheets/{crew.id}/1").status() == 404
    }

    expect anonymous().get("/worksheets/{crew.id}/1").status() == 401
    expect crew.lena.get("/worksheets/{crew.id}/3").status() == 404
  })
}
