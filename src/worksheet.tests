import calls { Edit }
import csv
import test_tabs { css }
import server/scenarios { anonymous, kill, start }
import ../share/details { FailureDetails }
import ./acceptances
import ./account { new_user, signed_in }
import ./crew { Crew, busy_crew, cells_of, column_of }
import ./failures
import ./main { play }
import ./sign_off

with scenarios

test "the worksheet has each failure's scores, and a row for each safeguard" with test_tabs {
  play(() => {
    crew = busy_crew()
    link = crew.open(crew.rosa, "/failures").attribute("Download worksheet", "href") else never
    rows = cells_of(crew.rosa.get(link).body).map(row => row.join(","))
    clamp = "Spring clamp,,Open the door 500 times"
    expect rows.size == 9 and rows.all(row => row.split(',').list().size == 30)
    expect rows[0].ends_with(
      "Promised score,Ratings for earlier wording,Safeguard no.,Safeguard,Design,Test,Expected likelihood,Engineer,Engineer's email,Status,Verifier,Verifier's email,Evidence,Tested at,Accepted by,Reason for acceptance,Reason for retiring"
    )
    expect rows[2].starts_with(
      "F2,Free flow,,,,Within limit,9,5,4,20,1,5,1,5,0,S2.1,{clamp},1,Emil,emil@example.com,Verified,Vera,vera@example.com,Report 7,2027-03-01"
    )
    expect rows[3]
      == "F3,Overdose,,,,Over limit,9,4,5,20,5,20,1,4,0,S3.1,{clamp},3,Emil,emil@example.com,Awaiting test,,,,,,,"
    expect rows[7].starts_with("F6,Rust,,,,Not rated,9,,,") and rows[8].contains("Retired")
  })
}

// Baselines that are already signed have these headings too, so none of them may change.
test "a review with no failures has a worksheet of just its 30 headings" {
  play(() => {
    crew = Crew()
    [headings] = cells_of(crew.rosa.get("/worksheets/{crew.id}").body) else panic("not one row")
    expect headings.size == 30
      and headings == [
        "No.", "Failure", "Part", "Cause", "Harm", "Standing", "Limit", "Seriousness",
        "Panel's likelihood", "Panel's score", "Proven likelihood", "Proven score",
        "Promised likelihood", "Promised score", "Ratings for earlier wording", "Safeguard no.",
        "Safeguard", "Design", "Test", "Expected likelihood", "Engineer", "Engineer's email",
        "Status", "Verifier", "Verifier's email", "Evidence", "Tested at", "Accepted by",
        "Reason for acceptance", "Reason for retiring",
      ]
  })
}

// F1 is rated 5 × 4. S1.1 promises 2 and has passed, S1.2 promises 1 and was withdrawn once it had
// passed, S1.3 promises 1 and has failed, and S1.4 promises 3 and is untested.
fn crew_with_each_status() -> Crew {
  crew = Crew()
  _ = crew.list_rated("Free flow", 5, 4)
  ids = [2, 1, 1, 3].map(likelihood => crew.propose(1, likelihood))
  for id in ids[..2] { crew.verify(id, :passed) }
  crew.verify(ids[2], :failed)
  crew.emil.send(crew.withdrawing(ids[1]))
  crew
}

test "the register leaves out a withdrawn safeguard, and the worksheet keeps its test"
    with test_tabs {
  play(() => {
    crew = crew_with_each_status()
    tab = crew.open(crew.rosa, "/failures")
    expect tab.texts(css("td .progress")) == ["1 verified, 1 untested, 1 failed"]
    expect tab.texts(css("td .score")) == ["10", "10"]
    expect crew.column("Status") == ["Verified", "Withdrawn", "Test failed", "Awaiting test"]
    expect crew.column("Verifier") == ["Vera", "Vera", "Vera", ""]
    expect crew.column("Evidence") == ["Report 7", "Report 7", "Report 7", ""]
  })
}

test "after a rewording, each status that has a test says that it came before" {
  play(() => {
    crew = crew_with_each_status()
    change = Edit.of(crew.summary(1).details, FailureDetails { title: "Siphoning" })
    _ = crew.lena.send(Server.failures.reword(crew.id, 1, change))
    expect crew.scores(1) == [20, 20, 10]
    caveat = "(tested before its failure was reworded)"
    expect crew.column("Status")
      == ["Awaiting test {caveat}", "Withdrawn {caveat}", "Test failed {caveat}", "Awaiting test"]
  })
}

test "only the team can download it, and nothing typed in it runs as a formula" {
  play(() => {
    crew = Crew()
    _ = crew.list("=1+1")
    expect crew.rosa.get("/worksheets/{crew.id}").contains("'=1+1")
    expect new_user("Mal").get("/worksheets/{crew.id}").status() == 404
    expect signed_in("admin").get("/worksheets/{crew.id}").status() == 404
    expect anonymous().get("/worksheets/{crew.id}").status() == 401
  })
}

const retirement = "Reason for retiring"

test "the worksheet says why a failure was retired, and a baseline's goes on saying so" {
  play(() => {
    crew = Crew()
    crew.verify(crew.propose(crew.list_rated("Free flow", 5, 4), 2), :passed)
    crew.accept(1)
    crew.lena.send(crew.retiring(crew.list_rated("Frozen line", 5, 5), "Not sold in cold lands"))
    _ = crew.freeze()
    (today, signed) =
      (crew.rosa.get("/worksheets/{crew.id}").body, crew.rosa.get("/worksheets/{crew.id}/1").body)
    expect cells_of(today)[0].join(",").ends_with("Reason for acceptance,{retirement}")
    expect cells_of(signed)[0]
      .join(",")
      .ends_with("Reason for acceptance,{retirement},Baseline,Signed by,Signed at")
    for sheet in [today, copy signed] {
      expect column_of(sheet, retirement) == ["", "Not sold in cold lands"]
    }

    crew.lena.send(crew.restoring(2))
    kill()
    start([])
    expect crew.column(retirement) == ["", ""]
    expect crew.rosa.get("/worksheets/{crew.id}/1").body == signed

    crew.lena.send(crew.retiring(2, "- wear"))
    expect crew.column(retirement) == ["", "'- wear"]
  })
}

type Decision = accept | revoke | retire | restore

const reasons: List<Text> = ["Same as “F7”, or \"F8\"", "=1+1", "Designed out:\n- wear"]

// F1 has two rows and F2 one. Both are over the limit, so each is signed only with a reason.
test "each row that's signed over the limit has the reason that the approver read, and no other" {
  set_time_limit(2m)
  decisions = [each(Decision.accept, Decision.retire), each(Decision.all), each(Decision.all)]
  play(() => {
    crew = Crew()
    for title in ["Free flow", "Overdose"] { _ = crew.list_rated(title, 5, 4) }
    for likelihood in [1, 2] { _ = crew.propose(1, likelihood) }
    _ = crew.list_rated("Glare", 1, 1)
    for i, decision in decisions {
      _ = crew.lena.post_call(match decision {
        :accept => Server.acceptances.accept(crew.id, 1, crew.grounds(1), reasons[i])
        :revoke => crew.revoking(1)
        :retire => crew.retiring(1, reasons[i])
        :restore => crew.restoring(1)
      })
    }

    for number in [1, 2] {
      if crew.standing(number) == "Over limit" { crew.accept(number) }
    }

    quinn = crew.add_approver()
    crew.ask()
    briefing = quinn.send(Server.sign_off.gate(crew.id)).briefing else never
    read = briefing.accepted.map(it => (it.number, it.reason))
      + briefing.retired.map(it => (it.number, it.reason))
    _ = quinn.send(crew.signing())
    for path in ["", "/1"] {
      rows = cells_of(quinn.get("/worksheets/{crew.id}{path}").body)
      for row in rows[1..] {
        var filed = List<Text>()
        for at, cell in row {
          if rows[0][at].starts_with("Reason for") and cell != "" {
            filed.push(csv.unescape_formula(cell))
          }
        }

        expect filed == read.filter(it => "F{it.0}" == row[0]).map(it => copy it.1)
      }
    }
  })
}
