import test_tabs
import server/scenarios { anonymous }
import ./account { joined, signed_in }
import ./crew { Crew, busy_crew }
import ./main { play }

with scenarios

test "the worksheet has each failure's scores, and a row for each safeguard" with test_tabs {
  play(() => {
    crew = busy_crew()
    link = crew.open(crew.rosa, "/failures").attribute("Download worksheet", "href") else never
    rows = crew.rosa.get(link).body.lines().map(row => Text(row))
    clamp = "Spring clamp,,Open the door 500 times"
    expect rows.size == 9 and rows.all(row => row.split(',').list().size == 25)
    expect rows[2].starts_with(
      "F2,Free flow,,,,Within limit,9,5,4,20,1,5,1,5,0,S2.1,{clamp},1,Emil,Verified,Vera,Report 7,2027-03-01"
    )
    expect rows[3]
      == "F3,Overdose,,,,Over limit,9,4,5,20,5,20,1,4,0,S3.1,{clamp},3,Emil,Awaiting test,,,"
    expect rows[7].starts_with("F6,Rust,,,,Not rated,9,,,") and rows[8].contains("Retired")
  })
}

test "only the team can download it, and nothing typed in it runs as a formula" {
  play(() => {
    crew = Crew()
    _ = crew.list("=1+1")
    expect crew.rosa.get("/worksheets/{crew.id}").contains("'=1+1")
    expect joined("Mal").get("/worksheets/{crew.id}").status() == 404
    expect signed_in("admin").get("/worksheets/{crew.id}").status() == 404
    expect anonymous().get("/worksheets/{crew.id}").status() == 401
  })
}
