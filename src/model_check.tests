// Sends generated calls to the real server, several at a time, and compares it with model.tests. A
// server that refused everything would keep `State.rules`, but wouldn't pass this.
import calls { Edit, Seen }
import tasks
import server/scenarios { Reply, TestClient }
import ../share/codes { Grounds }
import ../share/details { FailureDetails, Outcome, RatingDetails, ReviewDetails }
import ../share/duties { Duties }
import ../share/scales { Level }
import ./acceptances
import ./account { named, new_user, signed_in }
import ./agenda
import ./approval
import ./baselines
import ./comparison
import ./crew { clamp, every_duty, recruit, scores_of, signing_at }
import ./failures
import ./history
import ./main { play }
import ./model { Act, FailureStep, Fault, Model, Person, SafeguardStep }
import ./people
import ./rankings
import ./ratings
import ./register { Dossier, ShownSafeguard }
import ./reviews { ShownReview }
import ./safeguards
import ./sign_off { Gate }
import ./team { Teammate }
import ./verification

with scenarios

// A round's calls are all made from the same screen, and sent at the same moment.
type Round = List<Act> where 1 <= it.size <= 3
type Rounds = List<Round> where it.size <= 10  // So the history fits on one page.

// A review on the server, beside `plain`, which is its model. The lists of people are in the order
// of Person, which is that of their names. The observer comes after them, and reads the screens,
// since any of the others may be disabled.
data Room {
  id: Text,
  people: List<TestClient>,
  observer: TestClient,
  admin: TestClient,
  plain: Model,
}

data Screen { team: List<Teammate>, dossiers: List<Dossier>, review: ShownReview, gate: Gate }

// Each of two failures has a rating, and a safeguard each by Ann and Bo. Only Ann leads.
fn Room.new() -> Room {
  ann = new_user("ann")
  id = ann.send(Server.reviews.start(ReviewDetails { product: "Infusion pump" }))
  worker = Duties { ..every_duty, lead: false }
  var room = Room {
    id,
    people: [copy ann, recruit(ann, id, "bo", worker), recruit(ann, id, "cy", worker)],
    observer: recruit(ann, id, "di", Duties {}),
    admin: signed_in("admin"),
    plain: Model {
      duties: [Duties { lead: true }, worker, worker],
      history: ["ann settings 0", "ann team 0", "ann team 0", "ann team 0"],
    },
  }

  var acts: List<Act> = [Act { person: :ann, step: :assign(:ann, every_duty) }]
  for at in 0..2 {
    acts.push(Act { person: :bo, step: :list(:leak) })
    acts.push(Act { person: :cy, step: :on_failure(at, :rate(at + 2, 4)) })
    acts.push(Act { person: :ann, step: :on_failure(at, :propose(2)) })
    acts.push(Act { person: :bo, step: :on_failure(at, :propose(3)) })
  }

  room.play_in_turn(acts)
  room
}

fn Room.play_in_turn(edit self, acts: [Act]) {
  for act in acts { @play_round([copy act]) }
}

// Expects the replies, and all that the team then sees, to fit some order of the acts.
fn Room.play_round(edit self, acts: [Act]) {
  screen = @screen()
  statuses = tasks.map_index(acts.size, i => @send(acts[i], screen).status())
  expect statuses.all(status => status < 500)  // `State.rules` shouldn't have to stop anything.
  found = (statuses.map(status => status == 200), @describe())

  seen = copy @plain
  var accepted = List.filled(acts.size, false)
  for order in [[2, 1, 0], [2, 0, 1], [1, 2, 0], [1, 0, 2], [0, 2, 1], [0, 1, 2]] {
    @plain = copy seen
    for i in order.filter(it => it < acts.size) { accepted[i] = @plain.apply(acts[i], seen) }
    if found == (accepted, describe_model(@plain)) { break }
  }

  expect found == (accepted, describe_model(@plain))
  for i, person in Person.all {
    if @plain.access[i] is :disabled { continue }
    if @plain.access[i] is :signed_out { @people[i] = signed_in(person.name) }
    @plain.access[i] = :signed_in
    expect @people[i].send(Server.team.roster(@id)).may_take_over == @plain.may_take_over(person)
    expect (@people[i].send(Server.agenda.mine(@id)).sign_off is not none)
      == @plain.may_answer(person)
  }
}

fn Room.screen(self) -> Screen {
  listed = @observer.send(Server.register.list(@id))
  Screen {
    team: @observer.send(Server.team.roster(@id)).team.filter(it => not it.is_me),
    dossiers: listed.map(it => @observer.send(Server.register.dossier(@id, it.number))),
    review: @observer.send(Server.reviews.one(@id)),
    gate: @observer.send(Server.sign_off.gate(@id)),
  }
}

fn Room.send(self, act: Act, screen: Screen) -> Reply {
  (client, request) = (@people[Int(act.person)], Seen.of(Text(screen.gate.request?.id else "")))
  match act.step {
    :list(wording) =>
      client.post_call(Server.failures.add(@id, FailureDetails { title: wording.name }))
    :assign(other, duties) => {
      teammate = screen.team[Int(other)]
      client.post_call(Server.team.set_duties(@id, teammate.id, Edit.of(teammate.duties, duties)))
    }
    :take_over => client.post_call(Server.team.take_over(@id))
    :set_disabled(is_disabled) =>
      @admin.post_call(Server.people.set_disabled(screen.team[Int(act.person)].id, is_disabled))
    :set_limit(limit) => {
      was = screen.review.details
      client.post_call(Server.reviews.update(@id, Edit.of(was, ReviewDetails { ..was, limit })))
    }
    :ask => client.post_call(Server.sign_off.ask(@id, "Design freeze"))
    :sign => client.post_call(signing_at(@id, screen.gate))
    :decline => client.post_call(Server.approval.decline(@id, request, "Not yet"))
    :on_failure(at, step) => @send_to_failure(act.person, screen.review, screen.dossiers[at], step)
    :on_safeguard(at, which, step) =>
      @send_to_safeguard(client, screen.team, screen.dossiers[at].safeguards[which], step)
  }
}

fn Room.send_to_failure(
  self,
  person: Person,
  review: ShownReview,
  dossier: Dossier,
  step: FailureStep,
) -> Reply {
  (client, number, was) = (@people[Int(person)], dossier.summary.number, dossier.summary.details)
  seen = Seen.of(dossier.change_count)
  match step {
    :reword(wording) => {
      change = Edit.of(was, FailureDetails { title: wording.name })
      client.post_call(Server.failures.reword(@id, number, change))
    }
    :retire => client.post_call(Server.failures.retire(@id, number, seen, "Designed out"))
    :restore => client.post_call(Server.failures.restore(@id, number, seen))
    :rate(seriousness, likelihood) => {
      earlier = dossier.ratings.first_where(it => it.reviewer.name == person.name)?.details
      change = Edit.of(earlier, some(RatingDetails { seriousness, likelihood }))
      client.post_call(Server.ratings.rate(@id, number, Seen.of(dossier.summary.revision), change))
    }
    :propose(level) => client.post_call(Server.safeguards.propose(@id, number, clamp(level)))
    :accept => {
      grounds = Grounds {
        change_count: dossier.change_count,
        limit_revision: review.limit_revision,
      }

      client.post_call(Server.acceptances.accept(@id, number, Seen.of(grounds), "Worth it"))
    }
    :revoke => client.post_call(
      Server.acceptances.revoke(@id, number, Seen.of(dossier.acceptance?.id else ""))
    )
  }
}

fn Room.send_to_safeguard(
  self,
  client: TestClient,
  teammates: [Teammate],
  shown: ShownSafeguard,
  step: SafeguardStep,
) -> Reply {
  seen = Seen.of(shown.revisions)
  match step {
    :revise(level) => {
      change = Edit.of(shown.details, clamp(level))
      client.post_call(Server.safeguards.revise(@id, shown.id, seen, change))
    }
    :withdraw => client.post_call(Server.safeguards.withdraw(@id, shown.id, seen))
    :record(outcome) =>
      client.post_call(Server.verification.record(@id, shown.id, seen, outcome, "Report 7"))
    :hand_over(other) =>
      client.post_call(Server.safeguards.hand_over(@id, shown.id, seen, teammates[Int(other)].id))
  }
}

// ## What the team sees, as lines that can be compared

fn Room.describe(self) -> List<Text> {
  screen = @screen()
  var lines = screen.team.map(it => "{it.duties.describe()}, disabled {it.is_disabled}")
  lines += screen.dossiers.flat_map(it => describe_dossier(it, screen.review.details.limit))
  lines += @describe_gate(screen.gate)
  for it in @observer.send(Server.rankings.standings(@id)).scored {
    lines.push(
      "ranked {it.number}: {figures(scores_of(it.risk))}, marked {it.is_outdated} {it.is_accepted}"
    )
  }

  entries = @observer.send(Server.history.list(@id, none)).entries
  lines + entries.map(it => "{named(it.author)} {it.event.kind.name} {it.event.failure else 0}")
}

fn Room.describe_gate(self, gate: Gate) -> List<Text> {
  var lines = gate.readiness.blockers.map(it => "{it.number} is in the way")
  if gate.request is some(it) and it.state is :open { lines.push("asked by {named(it.lead)}") }
  for it in gate.briefing?.outdated else [] {
    counts = figures([it.outdated_count, it.rating_count])
    lines.push(
      "told of {it.number}: {counts}, {it.risk.score(:proven)} {it.current_risk.score(:proven)}"
    )
  }

  lines += @observer.send(Server.approval.signers(@id)).map(it => "{named(it)} may sign").sorted()
  for it in @observer.send(Server.baselines.list(@id)).reversed() {
    signed = @observer.send(Server.baselines.one(@id, it.number))
    lines.push("B{it.number}: {named(it.lead)}, {named(it.approver)}, {signed.settings.limit}")
    for failure in signed.failures {
      filed = @observer.send(Server.baselines.failure(@id, it.number, failure.number))
      lines += describe_dossier(filed.dossier, filed.limit)
    }

    compared = @observer.send(Server.comparison.with_today(@id, it.number))
    lines += compared.differences.map(difference => "{difference.number} differs")
  }

  lines
}

fn describe_dossier(dossier: Dossier, limit: Int) -> List<Text> {
  summary = dossier.summary
  var lines = List<Text>()
  lines.push("{summary.details.title} by {dossier.author}: {figures(scores_of(summary.risk))}")
  lines.push("{summary.outdated_count} for earlier wording")
  lines.push(summary.standing(limit).name)
  if dossier.acceptance is some(it) and it.ending is none {
    lines.push("accepted by {named(it.lead)}")
  }

  for it in dossier.ratings.sorted_by(rating => copy rating.reviewer.name) {
    lines.push(
      "{named(it.reviewer)}: {it.details.seriousness} {it.details.likelihood} {it.is_outdated}"
    )
  }

  for it in dossier.safeguards {
    lines.push("{named(it.author)} promises {it.details.likelihood}: {it.status.name}")
    lines.push("with {named(it.engineer)}")
    if it.last_test is some(done) { lines.push("{done.outcome.name} by {named(done.verifier)}") }
  }

  lines
}

fn describe_model(plain: Model) -> List<Text> {
  var lines = Person.all.map(
    it => "{plain.duties[Int(it)].describe()}, disabled {plain.access[Int(it)] is :disabled}"
  )
  lines += plain.faults.flat_map(it => describe_fault(it, plain.limit))
  lines += describe_sign_off(plain)
  for at, fault in plain.faults {
    if fault.is_retired or fault.scores().is_empty() { continue }
    marks = "{fault.outdated_count() > 0} {fault.accepted_by is not none}"
    lines.push("ranked {at + 1}: {figures(fault.scores())}, marked {marks}")
  }

  lines + plain.history.reversed()
}

fn describe_sign_off(plain: Model) -> List<Text> {
  var lines = List<Text>()
  for at, fault in plain.faults {
    if fault.is_in_the_way(plain.limit) { lines.push("{at + 1} is in the way") }
  }

  if plain.asker is some(asker) { lines.push("asked by {asker.name}") }
  for at, it in plain.faults {
    if plain.asker is none or it.is_retired or it.outdated_count() == 0 { continue }
    counts = figures([it.outdated_count(), it.votes.count(vote => vote is not none)])
    lines.push("told of {at + 1}: {counts}, {it.scores()[1]} {it.current_score() else never}")
  }

  for it in Person.all {
    if plain.may_answer(it) and plain.access[Int(it)] is not :disabled {
      lines.push("{it.name} may sign")
    }
  }

  for i, signed in plain.baselines {
    lines.push("B{i + 1}: {signed.asker.name}, {signed.signer.name}, {signed.limit}")
    lines += signed.faults.flat_map(it => describe_fault(it, signed.limit))
    for at, now in plain.faults {
      is_same = signed.faults.get(at) is some(was)
        and (was.wording, was.standing(signed.limit)) == (now.wording, now.standing(plain.limit))
        and (was.seriousness(), was.scores()) == (now.seriousness(), now.scores())
      if not is_same { lines.push("{at + 1} differs") }
    }
  }

  lines
}

fn describe_fault(fault: Fault, limit: Int) -> List<Text> {
  var lines: List<Text> = ["{fault.wording.name} by {fault.author.name}: {figures(fault.scores())}"]
  lines.push("{fault.outdated_count()} for earlier wording")
  lines.push(fault.standing(limit))
  if fault.accepted_by is some(lead) { lines.push("accepted by {lead.name}") }
  for person in Person.all {
    vote = fault.votes[Int(person)] else continue
    lines.push("{person.name}: {vote.seriousness} {vote.likelihood} {vote.is_outdated}")
  }

  for fix in fault.fixes {
    lines.push("{fix.author.name} promises {fix.likelihood}: {fix.status()}")
    lines.push("with {fix.engineer.name}")
    if fix.last_test is some((outcome, person)) { lines.push("{outcome.name} by {person.name}") }
  }

  lines
}

fn figures(numbers: [Int]) -> Text { numbers.map(number => "{number}").join(" ") }

test "the server agrees with a plain model, even when people act at once" (rounds: Rounds) {
  set_time_limit(3m)
  play(() => {
    var room = Room()
    for round in rounds { room.play_round(round) }
  })
}

// Bo, who is now a lead too, has accepted the second failure. Cy has signed a first request of
// Ann's, and she has asked again.
fn Room.at_gate() -> Room {
  var room = Room()
  room.play_in_turn([
    Act { person: :ann, step: :assign(:bo, every_duty) },
    Act { person: :bo, step: :on_failure(1, :accept) },
    Act { person: :ann, step: :ask },
    Act { person: :cy, step: :sign },
    Act { person: :ann, step: :ask },
  ])

  expect room.plain.baselines.size == 1 and room.plain.asker == :ann
  room
}

test "it still agrees once a risk is accepted, a baseline signed and a request open" (
  rounds: Rounds,
) {
  set_time_limit(3m)
  play(() => {
    var room = Room.at_gate()
    for round in rounds { room.play_round(round) }
  })
}

// The first failure was rated 2 × 4, and is signed with a verified safeguard that promises 2.
test "it agrees on whether a new rating differs from a baseline" {
  set_time_limit(3m)
  rating = Act { person: :cy, step: :on_failure(0, :rate(each(1, 2, 4), each(1, 2, 4, 5))) }
  play(() => {
    var room = Room.at_gate()
    room.play_in_turn([
      Act { person: :cy, step: :on_safeguard(0, 0, :record(:passed)) },
      Act { person: :ann, step: :ask },
      Act { person: :cy, step: :sign },
      copy rating,
    ])
  })
}

// Cy rated the first failure before it was reworded.
test "it agrees on what an approver is told of ratings for earlier wording" (
  earlier: (Level, Level),
  current: (Level, Level),
  is_verified: Bool,
) {
  set_time_limit(3m)
  var acts: List<Act> = [
    Act { person: :bo, step: :on_failure(0, :rate(earlier.0, earlier.1)) },
    Act { person: :bo, step: :on_failure(0, :reword(:rust)) },
    Act { person: :ann, step: :on_failure(0, :rate(current.0, current.1)) },
    Act {
      person: :cy,
      step: :on_safeguard(0, 0, :record(if is_verified { :passed } else { :failed })),
    },
  ]
  for at in 0..2 {
    acts.push(Act { person: :ann, step: :on_failure(at, :accept) })
  }

  acts += [Act { person: :ann, step: :ask }, Act { person: :cy, step: :sign }]
  play(() => {
    var room = Room()
    room.play_in_turn(acts)
    expect room.plain.baselines.size == 1
  })
}

const gate_rivals: List<Act> = [
  Act { person: :cy, step: :sign },
  Act { person: :cy, step: :decline },
  Act { person: :bo, step: :ask },
  Act { person: :ann, step: :on_failure(1, :revoke) },
  Act { person: :ann, step: :set_limit(7) },
  Act { person: :cy, step: :on_safeguard(1, 1, :record(:passed)) },
  Act { person: :bo, step: :on_failure(0, :rate(3, 4)) },
  Act { person: :ann, step: :assign(:cy, Duties {}) },
  Act { person: :bo, step: :on_safeguard(1, 1, :hand_over(:cy)) },
]

test "a signature and any two of its rivals end as if they had come one by one" {
  set_time_limit(3m)
  first = each(0..gate_rivals.size)
  acts = [
    copy gate_rivals[first],
    copy gate_rivals[0],
    copy gate_rivals[each(first..gate_rivals.size)],
  ]
  play(() => {
    var room = Room.at_gate()
    room.play_round(acts)
  })
}

test "an acceptance and a change that bears on it end as if one had come first" {
  set_time_limit(3m)
  accepting = Act { person: :ann, step: :on_failure(1, :accept) }
  rival = each(
    copy accepting,
    Act { person: :ann, step: :set_limit(7) },
    Act { person: :cy, step: :on_failure(1, :rate(4, 3)) },
    Act { person: :bo, step: :on_failure(1, :reword(:rust)) },
    Act { person: :cy, step: :on_safeguard(1, 1, :record(:passed)) },
    Act { person: :ann, step: :on_safeguard(1, 1, :hand_over(:cy)) },
  )
  acts = if each(false, true) { [accepting, rival] } else { [rival, accepting] }
  play(() => {
    var room = Room()
    room.play_round(acts)
  })
}

// Each of these would be accepted by itself, and most could spoil another.
const rivals: List<Act> = [
  Act { person: :cy, step: :on_safeguard(0, 1, :record(:passed)) },
  Act { person: :ann, step: :on_safeguard(0, 1, :record(:failed)) },
  Act { person: :bo, step: :on_safeguard(0, 1, :revise(2)) },
  Act { person: :ann, step: :on_safeguard(0, 1, :withdraw) },
  Act { person: :bo, step: :on_failure(0, :propose(3)) },
  Act { person: :cy, step: :on_failure(0, :rate(5, 2)) },
  Act { person: :bo, step: :on_failure(0, :reword(:rust)) },
  Act { person: :ann, step: :on_failure(0, :retire) },
  Act { person: :ann, step: :assign(:cy, Duties {}) },
  Act { person: :ann, step: :on_safeguard(0, 1, :hand_over(:cy)) },
  Act { person: :cy, step: :set_disabled(true) },
]

test "any two rival acts end as if one had come first" {
  set_time_limit(3m)
  pair = [copy rivals[each(0..rivals.size)], copy rivals[each(0..rivals.size)]]
  play(() => {
    var room = Room()
    room.play_round(pair)
  })
}

// Only steps on one safeguard, so that it passes through several hands between its edits and tests.
type Turns = List<(Person, SafeguardStep)> where it.size <= 6

test "it agrees on who may edit and verify a safeguard that has changed hands" (turns: Turns) {
  set_time_limit(3m)
  play(() => {
    var room = Room()
    room.play_round([Act { person: :ann, step: :on_safeguard(0, 1, :hand_over(:cy)) }])
    for (person, step) in turns {
      actor = if step is :hand_over(_) { Person.ann } else { person }
      room.play_round([Act { person: actor, step: :on_safeguard(0, 1, step) }])
    }
  })
}

test "it agrees on who may be handed a safeguard that has been tested" {
  set_time_limit(3m)
  result = Act {
    person: :cy,
    step: :on_safeguard(0, 1, :record(each(Outcome.passed, Outcome.failed))),
  }

  meanwhile = each(
    Act { person: :ann, step: :on_safeguard(0, 1, :hand_over(:ann)) },
    Act { person: :ann, step: :on_safeguard(0, 1, :record(:passed)) },
    Act { person: :bo, step: :on_safeguard(0, 1, :revise(2)) },
    Act { person: :bo, step: :on_failure(0, :reword(:rust)) },
  )
  handing = Act { person: :ann, step: :on_safeguard(0, 1, :hand_over(each(Person.ann, Person.cy))) }
  play(() => {
    var room = Room()
    room.play_in_turn([copy result, copy meanwhile, copy handing])
  })
}

// For a review whose only lead, Ann, is disabled.
const heirs: List<Act> = [
  Act { person: :bo, step: :take_over },
  Act { person: :cy, step: :take_over },
  Act { person: :ann, step: :set_disabled(false) },
  Act { person: :bo, step: :set_disabled(true) },
  Act { person: :bo, step: :assign(:cy, Duties {}) },
]

test "a takeover and any two of its rivals end as if they had come one by one" {
  set_time_limit(3m)
  acts = [copy heirs[each(0..heirs.size)], copy heirs[each(0..heirs.size)], copy heirs[0]]
  play(() => {
    var room = Room()
    room.play_round([Act { person: :ann, step: :set_disabled(true) }])
    room.play_round(acts)
    room.play_round([copy heirs[1]])
  })
}
