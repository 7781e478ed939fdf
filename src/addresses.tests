// The team can tell whose account did what, whatever its name is.
import test_tabs { css }
import server/scenarios
import ../share/duties { Duties }
import ./account { signed_in }
import ./crew { Crew, clamp }
import ./main { play }
import ./people { invited }
import ./safeguards
import ./team

with scenarios, test_tabs

test "a lead can't pass their own safeguard in a real verifier's name unnoticed" {
  play(() => {
    crew = Crew()
    crew.assign("Lena", Duties { lead: true, engineer: true })
    (double, double_id) = invited("lena2", alias: "Vera")
    double.send(Server.team.ask_to_join(crew.id))
    crew.lena.send(Server.team.admit(crew.id, double_id, Duties { verifier: true }))

    tab = crew.open(crew.rosa, "/team")
    expect tab.texts(css(".team .name")) == ["Emil", "Lena", "Rosa (you)", "Vera", "Vera"]
    expect tab.texts(css(".team .email")) == [
      "emil@example.com", "lena@example.com", "rosa@example.com", "vera@example.com",
      "lena2@example.com",
    ]

    number = crew.list_rated("Free flow", 5, 4)
    own = crew.lena.send(Server.safeguards.propose(crew.id, number, clamp(2)))
    double.send(crew.result(own, :passed))
    crew.lena.send(Server.team.remove(crew.id, double_id))

    tab.visit("/reviews/{crew.id}/failures/1")
    expect tab.texts(css(".rating .who")) == ["Rosa (rosa@example.com)"]
    expect tab.texts(css(".safeguard .heading small"))
      == ["S1.1 · Proposed by Lena (lena@example.com)"]
    expect tab.has_text(css(".result"), "Vera (lena2@example.com) recorded that it passed")
    tab.click("History")
    expect tab.texts(css(".summary"))[..2] == [
      "Lena (lena@example.com) removed Vera (lena2@example.com) from the team",
      "Vera (lena2@example.com) recorded that S1.1 passed its test",
    ]

    expect crew.column("Verifier") == ["Vera"]
    expect crew.column("Verifier's email") == ["lena2@example.com"]
    expect crew.column("Engineer's email") == ["lena@example.com"]
  })
}

test "people's work keeps their addresses once they've left, and staff can't delete them" {
  play(() => {
    (crew, admin) = (Crew(), signed_in("admin"))
    crew.verify(crew.propose(crew.list_rated("Free flow", 5, 4), 2), :passed)
    for leaver in ["Rosa", "Emil", "Vera"].map(name => crew.teammate(name)) {
      crew.remove(leaver.name)
      admin.send(Server.people.set_disabled(leaver.id, true))
      expect admin.post_call(Server.people.withdraw(leaver.id)).status() == 409
    }

    tab = crew.open(crew.lena, "/failures/1")
    tab.click("History of F1 (4)")
    (rosa, emil, vera) = ("(rosa@example.com)", "(emil@example.com)", "(vera@example.com)")
    expect tab.texts(css(".columns .email")) == [rosa, emil, vera]
    expect tab.texts(css(".timeline .email")) == [vera, emil, rosa, emil]
  })
}
