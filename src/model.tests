// A review in plain lists, for model_check.tests to compare the server with. It's written from
// NOTES.md, and mustn't call the server's code or the scoring, or a slip would be in both.
import ../share/details { Outcome }
import ../share/duties { Duties }
import ../share/scales { Level }

// There are few of each, so that steps often meet.
pub type Person = ann | bo | cy
pub type Wording = leak | rust
pub type Position = Int where 0 <= it <= 1
pub type Bar = Int where 7 <= it <= 12  // a limit

pub type SafeguardStep = revise(Level) | withdraw | record(Outcome) | hand_over(Person)

pub type FailureStep =
  | reword(Wording)
  | retire
  | restore
  | rate(Level, Level)
  | propose(Level)
  | accept
  | revoke

pub type Step =
  | list(Wording)
  | assign(Person, Duties)
  | take_over
  | set_disabled(Bool)  // An admin does this to the act's person.
  | set_limit(Bar)
  | ask
  | sign
  | decline
  | on_failure(Position, FailureStep)
  | on_safeguard(Position, Position, SafeguardStep)

pub data Act { person: Person, step: Step }

pub data Vote { seriousness: Level, likelihood: Level, is_outdated: Bool = false }

pub data Fix {
  author: Person,
  engineer: Person,
  writers: List<Person>,  // once for its proposal, and once for each edit
  likelihood: Level,
  last_test: (Outcome, Person)? = none,
  is_test_outdated: Bool = false,
  is_withdrawn: Bool = false,
  changes: Int = 0,
}

pub data Fault {
  author: Person,
  wording: Wording,
  rewordings: Int = 0,
  changes: Int = 0,  // to it, its votes or its fixes
  is_retired: Bool = false,
  votes: List<Vote?> = [none, none, none],  // by person
  fixes: List<Fix> = [],
  accepted_by: Person? = none,
  acceptances: Int = 0,
}

// Disabling an account signs its owner out, and enabling it doesn't sign them in.
pub type Access = signed_in | signed_out | disabled

pub data Signed { asker: Person, signer: Person, limit: Int, faults: List<Fault> }

pub data Model {
  duties: List<Duties>,
  access: List<Access> = [:signed_in, :signed_in, :signed_in],
  faults: List<Fault> = [],
  history: List<Text> = [],
  limit: Int = 9,
  limit_changes: Int = 0,
  asker: Person? = none,  // while their request is open
  requests: Int = 0,
  baselines: List<Signed> = [],
}

// What a step came to. `done` has the kind of its entry in the history.
type Effect = refused | unchanged | done(Text)

// Returns whether the act is accepted. `seen` is what was on its person's screen.
pub fn Model.apply(edit self, act: Act, seen: Model) -> Bool {
  if @access[Int(act.person)] is not :signed_in and act.step is not :set_disabled(_) {
    return false
  }

  if @is_out_of_date(act.step, seen) { return false }
  (person, duties) = (act.person, @duties[Int(act.person)])
  before = copy self
  (effect, number) = match act.step {
    :list(wording) => (@list(person, duties, wording), @faults.size)
    :assign(other, given) => (@assign(person, other, given, seen), 0)
    :take_over => (@take_over(person), 0)
    :set_disabled(is_disabled) => (@set_disabled(person, is_disabled), 0)
    :set_limit(limit) => (@set_limit(duties, limit), 0)
    :ask => (@ask(person), 0)
    :sign | :decline => (@answer(person, is_signing: act.step is :sign), 0)
    :on_failure(at, step) =>
      (@faults[at].apply(person, duties, step, seen.faults[at], @limit), at + 1)
    :on_safeguard(at, _, _) if @faults[at].is_retired => return false
    :on_safeguard(at, which, step) => {
      panel = @faults[at].middle() else 0
      engineers =
        Person.all.filter(it => @duties[Int(it)].engineer and @access[Int(it)] is not :disabled)
      (@faults[at].fixes[which].apply(person, duties, step, panel, engineers), at + 1)
    }
  }

  if effect is :done(kind) {
    @history.push("{person.name} {kind} {number}")
    if number > 0 { @faults[number - 1].changes += 1 }
  }

  for at, was in before.faults {
    if @limit != before.limit or @faults[at].terms() != was.terms() {
      @faults[at].accepted_by = none
    }
  }

  if @limit != before.limit or @faults != before.faults { @asker = none }
  effect is not :refused
}

// What an acceptance rests on, apart from the limit. With one seriousness, the proven score tells
// the proven likelihood.
fn Fault.terms(self) -> (Int, Bool, Int?, Int?) {
  (@rewordings, @is_retired, @seriousness(), @scores().get(1))
}

pub fn Fault.seriousness(self) -> Int? { @votes.filter_map(vote => vote?.seriousness).max() }

// Nobody settles the fate of a failure or a safeguard without having seen all that was done to it.
fn Model.is_out_of_date(self, step: Step, seen: Model) -> Bool {
  match step {
    :on_failure(at, :retire | :restore) => @faults[at].changes != seen.faults[at].changes
    :on_failure(at, :accept) =>
      @faults[at].changes != seen.faults[at].changes or @limit_changes != seen.limit_changes
    :on_failure(at, :revoke) => @faults[at].acceptances != seen.faults[at].acceptances
    :set_limit(_) => @limit != seen.limit
    :sign | :decline => @requests != seen.requests
    :on_safeguard(at, which, _) => {
      (now, was) = (@faults[at], seen.faults[at])
      now.rewordings != was.rewordings or now.fixes[which].changes != was.fixes[which].changes
    }
    else => false
  }
}

fn Model.list(edit self, author: Person, duties: Duties, wording: Wording) -> Effect {
  if duties == Duties {} { return :refused }
  @faults.push(Fault { author, wording })
  :done("listed")
}

fn Model.assign(edit self, person: Person, other: Person, given: Duties, seen: Model) -> Effect {
  if not @duties[Int(person)].lead or (other == person and not given.lead) { return :refused }
  if @duties[Int(other)] != seen.duties[Int(other)] { return :refused }
  if @duties[Int(other)] == given { return :unchanged }
  @duties[Int(other)] = given
  :done("team")
}

pub fn Model.may_take_over(self, person: Person) -> Bool {
  leads = Person.all.filter(it => @duties[Int(it)].lead)
  @duties[Int(person)] != Duties {} and leads.all(it => @access[Int(it)] is :disabled)
}

fn Model.take_over(edit self, person: Person) -> Effect {
  if not @may_take_over(person) { return :refused }
  @duties[Int(person)].lead = true
  :done("team")
}

// An account isn't part of the review, so this isn't in its history.
fn Model.set_disabled(edit self, person: Person, is_disabled: Bool) -> Effect {
  if is_disabled {
    @access[Int(person)] = :disabled
  } else if @access[Int(person)] is :disabled {
    @access[Int(person)] = :signed_out
  }

  :unchanged
}

fn Model.set_limit(edit self, duties: Duties, limit: Int) -> Effect {
  if not duties.lead { return :refused }
  if limit == @limit { return :unchanged }
  @limit = limit
  @limit_changes += 1
  :done("settings")
}

fn Model.ask(edit self, person: Person) -> Effect {
  if not @duties[Int(person)].lead or @faults.all(it => it.is_retired) { return :refused }
  if @faults.any(it => it.is_in_the_way(@limit)) { return :refused }
  @asker = person
  @requests += 1
  :done("asked")
}

pub fn Fault.is_in_the_way(self, limit: Int) -> Bool {
  is_rated = @votes.any(vote => vote?.is_outdated == false)
  not @is_retired and (not is_rated or @standing(limit) == "over")
}

pub fn Fault.standing(self, limit: Int) -> Text {
  if @is_retired { return "retired" }
  if @accepted_by is not none { return "accepted" }
  proven = @scores().get(1) else return "unrated"
  if proven > limit { "over" } else { "within" }
}

pub fn Model.may_answer(self, person: Person) -> Bool {
  @duties[Int(person)].approver
    and @asker is some(asker)
    and asker != person
    and @faults.all(it => it.accepted_by != person)
}

fn Model.answer(edit self, signer: Person, is_signing: Bool) -> Effect {
  if not @may_answer(signer) { return :refused }
  asker = @asker.take() else never
  if not is_signing { return :done("declined") }
  @baselines.push(Signed { asker, signer, limit: @limit, faults: copy @faults })
  :done("signed")
}

fn Fault.apply(
  edit self,
  person: Person,
  duties: Duties,
  step: FailureStep,
  seen: Fault,
  limit: Int,
) -> Effect {
  if @is_retired != (step is :restore) { return :refused }
  match step {
    :reword(wording) => {
      if not (duties.lead or (person == @author and duties != Duties {})) { return :refused }
      if @wording != seen.wording { return :refused }
      if @wording == wording { return :unchanged }
      @reword(wording)
      :done("reworded")
    }
    :retire => {
      if not duties.lead { return :refused }
      @is_retired = true
      :done("retired")
    }
    :restore => {
      if not duties.lead { return :refused }
      @is_retired = false
      :done("restored")
    }
    :rate(seriousness, likelihood) => {
      if not duties.reviewer or @rewordings != seen.rewordings { return :refused }
      vote = Vote { seriousness, likelihood }
      if @levels_of(person) != seen.levels_of(person) { return :refused }
      if @votes[Int(person)] == vote { return :unchanged }
      @votes[Int(person)] = vote
      :done("rated")
    }
    :propose(likelihood) => {
      if not duties.engineer or likelihood >= (@middle() else 0) { return :refused }
      @fixes.push(Fix { author: person, engineer: person, writers: [person], likelihood })
      :done("proposed")
    }
    :accept => {
      if not duties.lead or @standing(limit) != "over" { return :refused }
      @accepted_by = person
      @acceptances += 1
      :done("accepted")
    }
    :revoke => {
      if not duties.lead or @accepted_by is none { return :refused }
      @accepted_by = none
      :done("revoked")
    }
  }
}

fn Fault.reword(edit self, wording: Wording) {
  @wording = wording
  @rewordings += 1
  for edit given in @votes {
    if edit given is some(vote) { vote.is_outdated = true }
  }

  for edit fix in @fixes { fix.is_test_outdated = true }
}

// `engineers` leaves out any whose account is disabled.
fn Fix.apply(
  edit self,
  person: Person,
  duties: Duties,
  step: SafeguardStep,
  panel: Int,
  engineers: [Person],
) -> Effect {
  if @is_withdrawn { return :refused }
  is_own = person == @engineer and duties.engineer
  kind: Text = match step {
    :revise(likelihood) => {
      if not is_own { return :refused }
      if @likelihood == likelihood { return :unchanged }
      if likelihood >= panel { return :refused }
      @likelihood = likelihood
      @last_test = none
      @writers.push(person)
      "revised"
    }
    :withdraw => {
      if not (is_own or duties.lead) { return :refused }
      @is_withdrawn = true
      "withdrawn"
    }
    :record(outcome) => {
      if not duties.verifier or person == @engineer or @writers.has(person) { return :refused }
      @last_test = (outcome, person)
      @is_test_outdated = false
      outcome.name
    }
    :hand_over(other) => {
      if not duties.lead or other == @engineer or not engineers.has(other) { return :refused }
      if @status() == "verified" and @last_test == (Outcome.passed, other) { return :refused }
      @engineer = other
      "handed_over"
    }
  }

  @changes += 1
  :done(kind)
}

pub fn Fault.levels_of(self, person: Person) -> (Level, Level)? {
  @votes[Int(person)].map(vote => (vote.seriousness, vote.likelihood))
}

pub fn Fault.outdated_count(self) -> Int { @votes.count(vote => vote?.is_outdated == true) }

// The proven score, if nobody had rated an earlier wording.
pub fn Fault.current_score(self) -> Int? {
  Fault { ..self, votes: @votes.filter(vote => vote?.is_outdated == false) }.scores().get(1)
}

fn Fault.middle(self) -> Int? {
  sorted = @votes.filter_map(vote => vote?.likelihood).sorted()
  sorted.get(sorted.size / 2)
}

pub fn Fix.status(self) -> Text {
  if @is_withdrawn { return "withdrawn" }
  (outcome, _) = @last_test else return "promised"
  if outcome is :failed { "failed" } else if @is_test_outdated { "promised" } else { "verified" }
}

// The panel's score, the proven one and the promised one.
pub fn Fault.scores(self) -> List<Int> {
  middle = @middle() else return []
  seriousness = @seriousness() else never
  var proven = middle, promised = middle
  for fix in @fixes {
    if fix.status() == "verified" { proven = min(proven, fix.likelihood) }
    if fix.status() is "verified" | "promised" { promised = min(promised, fix.likelihood) }
  }

  [seriousness * middle, seriousness * proven, seriousness * promised]
}
