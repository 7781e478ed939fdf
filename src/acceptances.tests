import server/scenarios
import ../share/codes { SafeguardId }
import ../share/details { ReviewDetails, SafeguardDetails }
import ../share/duties { Duties }
import ./account { joined, signed_in }
import ./crew { Crew, clamp, every_duty, stuck_crew }
import ./main { play }
import ./safeguards
import ./team

with scenarios

const first_safeguard = SafeguardId { failure: 1, number: 1 }

fn ending(crew: Crew, number: Int) -> Ending? { crew.dossier(crew.lena, number).acceptance?.ending }

test "only a lead accepts a risk, only one that's over the limit, and only once" {
  play(() => {
    crew = stuck_crew()
    for number in [2, 3] {
      expect crew.lena.send(crew.accepting(number)) fails e and e.kind is :invalid
    }

    al = crew.add("Al", Duties { ..every_duty, lead: false })
    for person in [copy crew.rosa, copy al] {
      expect person.send(crew.accepting(1)) fails e and e.kind is :forbidden
    }

    for outsider in [joined("Mal"), signed_in("admin")] {
      expect outsider.send(crew.accepting(1)) fails e and e.kind is :not_found
    }

    expect crew.standing(1) == "Over limit"
    crew.accept(1)
    expect crew.standing(1) == "Accepted" and crew.scores(1) == [20, 15, 15]
    expect crew.lena.send(crew.accepting(1)) fails e and e.kind is :invalid
    expect al.send(crew.revoking(1)) fails e and e.kind is :forbidden
  })
}

test "an acceptance stands until the proven score's parts or the limit change, and no longer" {
  play(() => {
    crew = stuck_crew()
    crew.accept(1)
    _ = crew.propose(1, 1)
    expect crew.scores(1) == [20, 15, 5] and crew.standing(1) == "Accepted"
    crew.rate(crew.rosa, 1, 5, 5)
    expect crew.scores(1) == [25, 15, 5] and crew.standing(1) == "Accepted"
    crew.change_settings(ReviewDetails { product: "Pump 2", scope: "At home" })
    expect crew.standing(1) == "Accepted"

    crew.revise(first_safeguard, SafeguardDetails { ..clamp(3), title: "Steel clamp" })
    expect crew.scores(1) == [25, 25, 5] and crew.standing(1) == "Over limit"
    crew.verify(first_safeguard, :passed)
    expect crew.scores(1) == [25, 15, 5] and crew.standing(1) == "Over limit"
    expect ending(crew, 1) == :rescored

    crew.accept(1)
    crew.set_limit(10)
    crew.set_limit(9)
    expect crew.standing(1) == "Over limit" and ending(crew, 1) == :limit_changed
    crew.reword(1, "Siphoning")
    expect ending(crew, 1) == :limit_changed
  })
}

test "a new result, a withdrawal or a rewording can end an acceptance" {
  which = each(0..4)
  play(() => {
    crew = stuck_crew()
    better = crew.propose(1, 2)
    crew.accept(1)
    match which {
      0 => crew.verify(first_safeguard, :failed)
      1 => crew.verify(better, :passed)
      2 => crew.emil.send(
        Server.safeguards.withdraw(crew.id, first_safeguard, crew.seen(first_safeguard))
      )
      else => crew.reword(1, "Siphoning")
    }

    expect crew.standing(1) == "Over limit"
    expect ending(crew, 1) == if which == 3 { Ending.reworded } else { Ending.rescored }
  })
}

test "the same score from other levels is another risk, and retiring ends an acceptance" {
  play(() => {
    crew = Crew()
    stale = crew.accepting(crew.list_rated("Flat battery", 3, 4))
    crew.rate(crew.rosa, 1, 4, 3)
    expect crew.lena.post_call(stale).text_at("code") == "changed_elsewhere"
    crew.accept(1)
    crew.rate(crew.rosa, 1, 3, 4)
    expect crew.standing(1) == "Over limit" and ending(crew, 1) == :rescored

    crew.accept(1)
    crew.lena.send(crew.retiring(1, "Designed out"))
    expect crew.lena.send(crew.accepting(1)) fails e and e.kind is :forbidden
    crew.lena.send(crew.restoring(1))
    expect crew.standing(1) == "Over limit" and ending(crew, 1) == :retired
  })
}

test "an acceptance is refused if the limit has changed and changed back since its lead looked" {
  play(() => {
    crew = stuck_crew()
    stale = crew.accepting(1)
    for limit in [10, 9] { crew.set_limit(limit) }
    expect crew.lena.post_call(stale).text_at("code") == "changed_elsewhere"
  })
}

test "an acceptance outlasts its lead, and another lead revokes only the one that they saw" {
  play(() => {
    crew = stuck_crew()
    lee = crew.add("Lee", Duties { lead: true })
    crew.accept(1)
    stale = crew.revoking(1)
    lee.send(crew.revoking(1))
    expect crew.standing(1) == "Over limit" and ending(crew, 1) == :revoked
    expect lee.send(crew.revoking(1)) fails e and e.kind is :invalid

    lee.send(crew.accepting(1))
    crew.lena.send(Server.team.remove(crew.id, crew.teammate("Lee").id))
    expect crew.lena.post_call(stale).text_at("code") == "changed_elsewhere"
    expect crew.standing(1) == "Accepted"
    expect crew.dossier(crew.rosa, 1).acceptance?.lead.email == "lee@example.com"

    entries = crew.rosa.send(Server.history.of_failure(crew.id, 1))
    expect entries[..2].map(it => "{it.author.email} {it.event.summary} ({it.event.detail})") == [
      "lee@example.com accepted F1 at a proven score of 15 (The benefit outweighs it)",
      "lee@example.com revoked the acceptance of F1 ()",
    ]
  })
}
