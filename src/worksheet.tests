import test_tabs
import server/scenarios { anonymous }
import ./account { joined, signed_in }
import ./crew { Crew, busy_crew, cells_of }
import ./main { play }

with scenarios

test "the worksheet has each failure's scores, and a row for each safeguard" with test_tabs {
  play(() => {
    crew = busy_crew()
    link = crew.open(crew.rosa, "/failures").attribute("Download worksheet", "href") else never
    rows = cells_of(crew.rosa.get(link).body).map(row => row.join(","))
    clamp = "Spring clamp,,Open the door 500 times"
    expect rows.size == 9 and rows.all(row => row.split(',').list().size == 29)
    expect rows[0].ends_with(
      "Promised score,Ratings for earlier wording,Safeguard no.,Safeguard,Design,Test,Expected likelihood,Engineer,Engineer's email,Status,Verifier,Verifier's email,Evidence,Tested at,Accepted by,Reason for acceptance"
    )
    expect rows[2].starts_with(
      "F2,Free flow,,,,Within limit,9,5,4,20,1,5,1,5,0,S2.1,{clamp},1,Emil,emil@example.com,Verified,Vera,vera@example.com,Report 7,2027-03-01"
    )
    expect rows[3]
      == "F3,Overdose,,,,Over limit,9,4,5,20,5,20,1,4,0,S3.1,{clamp},3,Emil,emil@example.com,Awaiting test,,,,,,"
    expect rows[7].starts_with("F6,Rust,,,,Not rated,9,,,") and rows[8].contains("Retired")
  })
}

test "only the team can download it, and nothing typed in it runs as a formula" {
  play(() => {
    crew = Crew()
    _ = crew.list("=1+1")
    expect crew.rosa.get("/worksheets/{crew.id}").contains("'=1+1")
    expect joined("Mal").get("/worksheets/{crew.id}").status() == 404
    expect signed_in("admin").get("/worksheets/{crew.id}").status() == 404
    expect anonymous().get("/worksheets/{crew.id}").status() == 401
  })
}
