// The team can tell whose account did what, whatever its name is.
import test_tabs { css }
import server/scenarios
import ../share/details { ReviewDetails }
import ../share/duties { Duties }
import ./account { joined, signed_in }
import ./crew { Crew, recruit }
import ./main { play }
import ./people { invited }
import ./reviews
import ./team

with scenarios, test_tabs

test "a lead can't pass their own safeguard in a real verifier's name unnoticed" {
  play(() => {
    ann = joined("Ann")
    id = ann.send(Server.reviews.start(ReviewDetails { product: "Pump" }))
    raj = recruit(ann, id, "Raj", Duties { reviewer: true })
    _ = recruit(ann, id, "Vera", Duties { verifier: true })
    (double, double_id) = invited("ann2", alias: "Vera")
    double.send(Server.team.ask_to_join(id))
    ann.send(Server.team.admit(id, double_id, Duties { verifier: true }))
    crew = Crew { id, lena: ann, rosa: raj, emil: ann, vera: double }
    crew.assign("Ann", Duties { lead: true, engineer: true })

    tab = crew.open(raj, "/team")
    expect tab.texts(css(".team .name")) == ["Ann", "Raj (you)", "Vera", "Vera"]
    expect tab.texts(css(".team .email"))
      == ["ann@example.com", "raj@example.com", "vera@example.com", "ann2@example.com"]

    crew.verify(crew.propose(crew.list_rated("Free flow", 5, 4), 2), :passed)
    ann.send(Server.team.remove(id, double_id))

    tab.visit("/reviews/{id}/failures/1")
    expect tab.texts(css(".rating .who")) == ["Raj (raj@example.com)"]
    expect tab.texts(css(".safeguard .heading small"))
      == ["S1.1 · Proposed by Ann (ann@example.com)"]
    expect tab.has_text(css(".result"), "Vera (ann2@example.com) recorded that it passed")
    tab.click("History")
    expect tab.texts(css(".summary"))[..2] == [
      "Ann (ann@example.com) removed Vera (ann2@example.com) from the team",
      "Vera (ann2@example.com) recorded that S1.1 passed its test",
    ]

    expect crew.column("Verifier") == ["Vera"]
    expect crew.column("Verifier's email") == ["ann2@example.com"]
    expect crew.column("Engineer's email") == ["ann@example.com"]
  })
}

test "people's work keeps their addresses once they've left, and staff can't delete them" {
  play(() => {
    (crew, admin) = (Crew(), signed_in("admin"))
    crew.verify(crew.propose(crew.list_rated("Free flow", 5, 4), 2), :passed)
    for leaver in ["Rosa", "Emil", "Vera"].map(name => crew.teammate(name)) {
      crew.lena.send(Server.team.remove(crew.id, leaver.id))
      admin.send(Server.people.set_disabled(leaver.id, true))
      expect admin.post_call(Server.people.withdraw(leaver.id)).status() == 409
    }

    tab = crew.open(crew.lena, "/failures/1")
    tab.click("History of F1 (4)")
    (rosa, emil, vera) = ("(rosa@example.com)", "(emil@example.com)", "(vera@example.com)")
    expect tab.texts(css(".columns .email")) == [rosa, emil, vera]
    expect tab.texts(css(".timeline .email")) == [vera, emil, rosa, emil]
  })
}
