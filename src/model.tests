// A review in plain lists, for model_check.tests to compare the server with. It's written from
// NOTES.md, and mustn't call the server's code or the scoring, or a slip would be in both.
import ../share/details { Outcome }
import ../share/duties { Duties }
import ../share/scales { Level }

// There are few of each, so that steps often meet.
pub type Person = ann | bo | cy
pub type Wording = leak | rust
pub type Position = Int where 0 <= it <= 1

pub type SafeguardStep = revise(Level) | withdraw | record(Outcome)

pub type FailureStep = reword(Wording) | retire | restore | rate(Level, Level) | propose(Level)

pub type Step =
  | list(Wording)
  | assign(Person, Duties)
  | take_over
  | set_disabled(Bool)  // An admin does this to the act's person.
  | on_failure(Position, FailureStep)
  | on_safeguard(Position, Position, SafeguardStep)

pub data Act { person: Person, step: Step }

pub data Vote { seriousness: Level, likelihood: Level, is_outdated: Bool = false }

pub data Fix {
  author: Person,
  likelihood: Level,
  last_test: (Outcome, Person)? = none,
  is_test_outdated: Bool = false,
  is_withdrawn: Bool = false,
  changes: Int = 0,
}

pub data Fault {
  author: Person,
  wording: Wording,
  rewordings: Int = 0,
  changes: Int = 0,  // to it, its votes or its fixes
  is_retired: Bool = false,
  votes: List<Vote?> = [none, none, none],  // by person
  fixes: List<Fix> = [],
}

// Disabling an account signs its owner out, and enabling it doesn't sign them in.
pub type Access = signed_in | signed_out | disabled

pub data Model {
  duties: List<Duties>,
  access: List<Access> = [:signed_in, :signed_in, :signed_in],
  faults: List<Fault> = [],
  history: List<Text> = [],
}

// What a step came to. `done` has the kind of its entry in the history.
type Effect = refused | unchanged | done(Text)

// Returns whether the act is accepted. `seen` is what was on its person's screen.
pub fn Model.apply(edit self, act: Act, seen: Model) -> Bool {
  if @access[Int(act.person)] is not :signed_in and act.step is not :set_disabled(_) {
    return false
  }

  if @is_out_of_date(act.step, seen) { return false }
  (person, duties) = (act.person, @duties[Int(act.person)])
  (effect, number) = match act.step {
    :list(wording) => (@list(person, duties, wording), @faults.size)
    :assign(other, given) => (@assign(person, other, given, seen), 0)
    :take_over => (@take_over(person), 0)
    :set_disabled(is_disabled) => (@set_disabled(person, is_disabled), 0)
    :on_failure(at, step) => (@faults[at].apply(person, duties, step, seen.faults[at]), at + 1)
    :on_safeguard(at, _, _) if @faults[at].is_retired => return false
    :on_safeguard(at, which, step) => {
      panel = @faults[at].middle() else 0
      (@faults[at].fixes[which].apply(person, duties, step, panel), at + 1)
    }
  }

  if effect is :done(kind) {
    @history.push("{person.name} {kind} {number}")
    if number > 0 { @faults[number - 1].changes += 1 }
  }

  effect is not :refused
}

// Nobody settles the fate of a failure or a safeguard without having seen all that was done to it.
fn Model.is_out_of_date(self, step: Step, seen: Model) -> Bool {
  match step {
    :on_failure(at, :retire | :restore) => @faults[at].changes != seen.faults[at].changes
    :on_safeguard(at, which, _) => {
      (now, was) = (@faults[at], seen.faults[at])
      now.rewordings != was.rewordings or now.fixes[which].changes != was.fixes[which].changes
    }
    else => false
  }
}

fn Model.list(edit self, author: Person, duties: Duties, wording: Wording) -> Effect {
  if duties == Duties {} { return :refused }
  @faults.push(Fault { author, wording })
  :done("listed")
}

fn Model.assign(edit self, person: Person, other: Person, given: Duties, seen: Model) -> Effect {
  if not @duties[Int(person)].lead or (other == person and not given.lead) { return :refused }
  if @duties[Int(other)] != seen.duties[Int(other)] { return :refused }
  if @duties[Int(other)] == given { return :unchanged }
  @duties[Int(other)] = given
  :done("team")
}

pub fn Model.may_take_over(self, person: Person) -> Bool {
  leads = Person.all.filter(it => @duties[Int(it)].lead)
  @duties[Int(person)] != Duties {} and leads.all(it => @access[Int(it)] is :disabled)
}

fn Model.take_over(edit self, person: Person) -> Effect {
  if not @may_take_over(person) { return :refused }
  @duties[Int(person)].lead = true
  :done("team")
}

// An account isn't part of the review, so this isn't in its history.
fn Model.set_disabled(edit self, person: Person, is_disabled: Bool) -> Effect {
  if is_disabled {
    @access[Int(person)] = :disabled
  } else if @access[Int(person)] is :disabled {
    @access[Int(person)] = :signed_out
  }

  :unchanged
}

fn Fault.apply(
  edit self,
  person: Person,
  duties: Duties,
  step: FailureStep,
  seen: Fault,
) -> Effect {
  if @is_retired != (step is :restore) { return :refused }
  match step {
    :reword(wording) => {
      if not (duties.lead or (person == @author and duties != Duties {})) { return :refused }
      if @wording != seen.wording { return :refused }
      if @wording == wording { return :unchanged }
      @reword(wording)
      :done("reworded")
    }
    :retire => {
      if not duties.lead { return :refused }
      @is_retired = true
      :done("retired")
    }
    :restore => {
      if not duties.lead { return :refused }
      @is_retired = false
      :done("restored")
    }
    :rate(seriousness, likelihood) => {
      if not duties.reviewer or @rewordings != seen.rewordings { return :refused }
      vote = Vote { seriousness, likelihood }
      if @levels_of(person) != seen.levels_of(person) { return :refused }
      if @votes[Int(person)] == vote { return :unchanged }
      @votes[Int(person)] = vote
      :done("rated")
    }
    :propose(likelihood) => {
      if not duties.engineer or likelihood >= (@middle() else 0) { return :refused }
      @fixes.push(Fix { author: person, likelihood })
      :done("proposed")
    }
  }
}

fn Fault.reword(edit self, wording: Wording) {
  @wording = wording
  @rewordings += 1
  for edit given in @votes {
    if edit given is some(vote) { vote.is_outdated = true }
  }

  for edit fix in @fixes { fix.is_test_outdated = true }
}

fn Fix.apply(edit self, person: Person, duties: Duties, step: SafeguardStep, panel: Int) -> Effect {
  if @is_withdrawn { return :refused }
  is_own = person == @author and duties.engineer
  kind: Text = match step {
    :revise(likelihood) => {
      if not is_own { return :refused }
      if @likelihood == likelihood { return :unchanged }
      if likelihood >= panel { return :refused }
      @likelihood = likelihood
      @last_test = none
      "revised"
    }
    :withdraw => {
      if not (is_own or duties.lead) { return :refused }
      @is_withdrawn = true
      "withdrawn"
    }
    :record(outcome) => {
      if not duties.verifier or person == @author { return :refused }
      @last_test = (outcome, person)
      @is_test_outdated = false
      outcome.name
    }
  }

  @changes += 1
  :done(kind)
}

pub fn Fault.levels_of(self, person: Person) -> (Level, Level)? {
  @votes[Int(person)].map(vote => (vote.seriousness, vote.likelihood))
}

pub fn Fault.outdated_count(self) -> Int { @votes.count(vote => vote?.is_outdated == true) }

fn Fault.middle(self) -> Int? {
  sorted = @votes.filter_map(vote => vote?.likelihood).sorted()
  sorted.get(sorted.size / 2)
}

pub fn Fix.status(self) -> Text {
  if @is_withdrawn { return "withdrawn" }
  (outcome, _) = @last_test else return "promised"
  if outcome is :failed { "failed" } else if @is_test_outdated { "promised" } else { "verified" }
}

// The panel's score, the proven one and the promised one.
pub fn Fault.scores(self) -> List<Int> {
  middle = @middle() else return []
  seriousness = @votes.filter_map(vote => vote?.seriousness).max() else never
  var proven = middle, promised = middle
  for fix in @fixes {
    if fix.status() == "verified" { proven = min(proven, fix.likelihood) }
    if fix.status() is "verified" | "promised" { promised = min(promised, fix.likelihood) }
  }

  [seriousness * middle, seriousness * proven, seriousness * promised]
}
