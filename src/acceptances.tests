import test_tabs { css }
import server/scenarios { wait }
import ../share/codes { SafeguardId }
import ../share/details { ReviewDetails, SafeguardDetails }
import ../share/duties { Duties }
import ./account { new_user, signed_in }
import ./agenda
import ./crew { Crew, clamp, every_duty, stuck_crew }
import ./main { play }

with scenarios

const first_safeguard = SafeguardId { failure: 1, number: 1 }

fn ending(crew: Crew, number: Int) -> Ending? { crew.dossier(crew.lena, number).acceptance?.ending }

test "only a lead accepts a risk, only one that's over the limit, and only once" {
  play(() => {
    crew = stuck_crew()
    for number in [2, 3] {
      expect crew.lena.send(crew.accepting(number)) fails e and e.kind is :invalid
    }

    al = crew.add("Al", Duties { ..every_duty, lead: false })
    for person in [copy crew.rosa, copy al] {
      expect person.send(crew.accepting(1)) fails e and e.kind is :forbidden
    }

    for outsider in [new_user("Mal"), signed_in("admin")] {
      expect outsider.send(crew.accepting(1)) fails e and e.kind is :not_found
    }

    expect crew.standing(1) == "Over limit"
    crew.accept(1)
    expect crew.standing(1) == "Accepted" and crew.scores(1) == [20, 15, 15]
    expect crew.lena.send(crew.accepting(1)) fails e and e.kind is :invalid
    expect al.send(crew.revoking(1)) fails e and e.kind is :forbidden
  })
}

test "an acceptance stands until the proven score's parts or the limit change, and no longer" {
  play(() => {
    crew = stuck_crew()
    crew.accept(1)
    _ = crew.propose(1, 1)
    expect crew.scores(1) == [20, 15, 5] and crew.standing(1) == "Accepted"
    crew.rate(crew.rosa, 1, 5, 5)
    expect crew.scores(1) == [25, 15, 5] and crew.standing(1) == "Accepted"
    crew.change_settings(ReviewDetails { product: "Pump 2", scope: "At home" })
    expect crew.standing(1) == "Accepted"

    crew.revise(first_safeguard, SafeguardDetails { ..clamp(3), title: "Steel clamp" })
    expect crew.scores(1) == [25, 25, 5] and crew.standing(1) == "Over limit"
    crew.verify(first_safeguard, :passed)
    expect crew.scores(1) == [25, 15, 5] and crew.standing(1) == "Over limit"
    expect ending(crew, 1) == :rescored

    crew.accept(1)
    crew.set_limit(10)
    crew.set_limit(9)
    expect crew.standing(1) == "Over limit" and ending(crew, 1) == :limit_changed
    crew.reword(1, "Siphoning")
    expect ending(crew, 1) == :limit_changed
  })
}

test "a new result, a withdrawal or a rewording can end an acceptance" {
  which = each(0..4)
  play(() => {
    crew = stuck_crew()
    better = crew.propose(1, 2)
    crew.accept(1)
    match which {
      0 => crew.verify(first_safeguard, :failed)
      1 => crew.verify(better, :passed)
      2 => crew.emil.send(crew.withdrawing(first_safeguard))
      else => crew.reword(1, "Siphoning")
    }

    expect crew.standing(1) == "Over limit"
    expect ending(crew, 1) == if which == 3 { Ending.reworded } else { Ending.rescored }
  })
}

test "the same score from other levels is another risk, and retiring ends an acceptance" {
  play(() => {
    crew = Crew()
    stale = crew.accepting(crew.list_rated("Flat battery", 3, 4))
    crew.rate(crew.rosa, 1, 4, 3)
    expect crew.lena.post_call(stale).text_at("code") == "changed_elsewhere"
    crew.accept(1)
    crew.rate(crew.rosa, 1, 3, 4)
    expect crew.standing(1) == "Over limit" and ending(crew, 1) == :rescored

    crew.accept(1)
    crew.lena.send(crew.retiring(1, "Designed out"))
    expect crew.lena.send(crew.accepting(1)) fails e and e.kind is :forbidden
    crew.lena.send(crew.restoring(1))
    expect crew.standing(1) == "Over limit" and ending(crew, 1) == :retired
  })
}

test "an acceptance is refused if the limit has changed and changed back since its lead looked" {
  play(() => {
    crew = stuck_crew()
    stale = crew.accepting(1)
    for limit in [10, 9] { crew.set_limit(limit) }
    expect crew.lena.post_call(stale).text_at("code") == "changed_elsewhere"
  })
}

test "an acceptance outlasts its lead, and another lead revokes only the one that they saw" {
  play(() => {
    crew = stuck_crew()
    lee = crew.add("Lee", Duties { lead: true })
    crew.accept(1)
    stale = crew.revoking(1)
    lee.send(crew.revoking(1))
    expect crew.standing(1) == "Over limit" and ending(crew, 1) == :revoked
    expect lee.send(crew.revoking(1)) fails e and e.kind is :invalid

    lee.send(crew.accepting(1))
    crew.remove("Lee")
    expect crew.lena.post_call(stale).text_at("code") == "changed_elsewhere"
    expect crew.standing(1) == "Accepted"
    expect crew.dossier(crew.rosa, 1).acceptance?.lead.email == "lee@example.com"

    entries = crew.history_of(1)
    expect entries[entries.size - 2..] == [
      "Lee revoked the acceptance of F1",
      "Lee accepted F1 at seriousness 5, proven likelihood 3 (The benefit outweighs it)",
    ]
  })
}

test "an accepted risk keeps its place, is marked everywhere, and needs no new safeguard"
    with test_tabs {
  play(() => {
    crew = stuck_crew()
    expect crew.emil.send(Server.agenda.mine(crew.id)).jobs.map(job => job.failure) == [1]
    expect not crew.open(crew.rosa, "/failures/1").is_visible("Accept this risk")
    for number in [2, 3] {
      expect not crew.open(crew.lena, "/failures/{number}").is_visible("Accept this risk")
    }

    tab = crew.open(crew.lena, "/failures/1")
    tab.click("Accept this risk")
    expect tab.texts(css(".at-stake"))
      == ["5 Catastrophic × 3 Occasional is 15, and the limit is 9"]
    tab.type("Why is this risk acceptable?", "  ")
    tab.click("Accept it")
    expect crew.standing(1) == "Over limit" and tab.screen().contains("Fill this in")
    tab.type("Why is this risk acceptable?", "No pump does better")
    tab.click("Accept it")
    expect tab.texts(css(".acceptance p")) == ["Accepted", "No pump does better"]
    expect tab.has_text(
      css(".acceptance small"),
      "Accepted by Lena (lena@example.com) · Mar 1, 2027",
    )

    crew.rate(crew.rosa, 3, 2, 2)
    tab.click("Rankings")
    for basis in ["proven", "promised"] {
      expect tab.texts(css(".basis-{basis} .score")) == ["15", "9", "4"]
      expect tab.texts(css(".basis-{basis} li:first-child .accepted-mark")) == ["Accepted"]
    }

    expect tab.count(css(".accepted-mark")) == 2
    expect tab.texts(css(".stats dd")) == ["1", "1 accepted", "1", "0", "0"]
    tab.click("Failures")
    expect tab.texts(css("td .status")) == ["Accepted", "Within limit", "Within limit"]
    tab.visit("/")
    expect tab.texts(css(".review-card .status")) == ["1 over the limit", "1 accepted"]
    expect crew.emil.send(Server.agenda.mine(crew.id)).jobs.is_empty()
    expect crew.column("Accepted by") == ["lena@example.com", "", ""]
    expect crew.column("Reason for acceptance") == ["No pump does better", "", ""]
  })
}

test "a failure's screen says why its acceptance ended, and the worksheet drops it" with test_tabs {
  play(() => {
    crew = stuck_crew()
    _ = crew.propose(1, 2)
    crew.accept(1)
    expect crew.column("Accepted by") == ["lena@example.com", "lena@example.com", "", ""]
    expect not crew.open(crew.rosa, "/failures/1").is_visible("Revoke acceptance")
    tab = crew.open(crew.lena, "/failures/1")
    tab.click("Revoke acceptance")
    tab.click("Revoke it")
    expect tab.is_visible("This acceptance was revoked.") and tab.is_visible("Accept this risk")

    crew.accept(1)
    crew.set_limit(10)
    tab.reload()
    expect tab.is_visible("This acceptance lapsed when the limit changed.")
    expect tab.count(css(".accepted-mark")) == 0
    expect crew.column("Accepted by") + crew.column("Reason for acceptance")
      == List.filled(8, Text(""))
  })
}

test "a lead's screen holds up a decision once the limit or the acceptance has changed"
    with test_tabs {
  play(() => {
    crew = stuck_crew()
    lee = crew.add("Lee", Duties { lead: true })
    tab = crew.open(lee, "/failures/1")
    tab.click("Accept this risk")
    tab.type("Why is this risk acceptable?", "Worth it")
    crew.set_limit(8)
    wait(15s)
    tab.click("Accept it")
    expect crew.standing(1) == "Over limit" and tab.screen().contains("changed since")
    tab.click("Accept it")

    tab.click("Revoke acceptance")
    crew.lena.send(crew.revoking(1))
    crew.accept(1)
    wait(15s)
    tab.click("Revoke it")
    expect crew.standing(1) == "Accepted" and tab.screen().contains("changed since")
  })
}
