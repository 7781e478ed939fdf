// Each decision that's made on a failure's screen, against each change that should give its maker
// pause. No proof covers what the page sends as seen, so give a new decision a case here.
import test_tabs { BrowserTab, css }
import server/scenarios { TestClient, wait }
import ../share/codes { SafeguardId }
import ../share/duties { Duties }
import ./crew { Crew, clamp }
import ./main { play }

with scenarios

type Decision = rate | retire | revise | record | withdraw | accept | hand_over
type Change = reworded | rated | edited | failed | handed_over
type Timing = before_the_form | in_the_form | on_the_way

const safeguard = SafeguardId { failure: 1, number: 1 }

table depends_on(decision: Decision, change: Change) -> Bool {
  _                  | :reworded => true
  :retire or :accept | _         => true
  :rate              | _         => false
  _                  | :rated    => false
  _                  | _         => true
}

fn Decision.open_screen(self, crew: Crew) -> BrowserTab {
  match self {
    :rate => crew.open(crew.rosa, "/failures/1")
    :revise => crew.open(crew.emil, "/failures/1")
    :record => crew.open(crew.vera, "/failures/1")
    :retire | :withdraw | :accept | :hand_over => crew.open(crew.lena, "/failures/1")
  }
}

// Does all but the last press, and returns that button's label.
fn Decision.prepare(self, tab: BrowserTab) -> Text {
  match self {
    :rate => {
      tab.click(css("button", showing: "my rating"))
      tab.click("1 Negligible")
      "Save rating"
    }
    :retire => {
      tab.click("Retire")
      tab.type("Why does it no longer apply?", "Harmless")
      "Retire it"
    }
    :revise => {
      tab.click("Edit S1.1")
      tab.type("Safeguard", "Steel clamp")
      "Save"
    }
    :record => {
      tab.click("Record a test of S1.1")
      tab.click("Passed")
      tab.type("Evidence", "No flow")
      "Record result"
    }
    :withdraw => {
      tab.click("Withdraw S1.1")
      "Withdraw it"
    }
    :accept => {
      tab.click("Accept this risk")
      tab.type("Why is this risk acceptable?", "Worth it")
      "Accept it"
    }
    :hand_over => {
      tab.click("Hand over S1.1")
      tab.click("Raj (raj@example.com)")
      "Hand it over"
    }
  }
}

fn Change.make(self, crew: Crew, raj: TestClient) {
  match self {
    :reworded => crew.reword(1, "Battery fire")
    :rated => crew.rate(raj, 1, 5, 5)
    :edited => crew.revise(safeguard, clamp(1))
    :failed => crew.verify(safeguard, :failed)

    // It goes there and back, so that Emil can still edit it.
    :handed_over => for name in ["Raj", "Emil"] { crew.lena.send(crew.handing(safeguard, name)) }
  }
}

fn entry_count(crew: Crew) -> Int { crew.history_of(1).size }

test "a decision is held up by a change that bears on it, and by no other" with test_tabs {
  set_time_limit(3m)
  decision = Decision.all[each(0..Decision.all.size)]
  change = Change.all[each(0..Change.all.size)]
  timing = Timing.all[each(0..Timing.all.size)]
  play(() => {
    crew = Crew()
    raj = crew.add("Raj", Duties { reviewer: true, engineer: true })
    _ = crew.propose(crew.list_rated("Free flow", 5, 4), 2)
    tab = decision.open_screen(crew)
    with_change = entry_count(crew) + if change is :handed_over { 2 } else { 1 }

    if timing is :before_the_form { change.make(crew, raj) }
    wait(15s)
    last_press = decision.prepare(tab)
    if timing is :in_the_form { change.make(crew, raj) }
    wait(15s)
    if timing is :on_the_way { tab.set_network(:late_request(1s)) }
    tab.click(last_press)
    if timing is :on_the_way { change.make(crew, raj) }
    tab.set_network(:ok)
    wait(15s)

    if depends_on(decision, change) {
      expect entry_count(crew) == with_change and tab.screen().contains("changed since")

      // A form that has merged in Emil's edit from another tab stops a save to say that too.
      if decision is :revise and change is :edited and timing is :in_the_form {
        tab.click(last_press)
        expect entry_count(crew) == with_change
        wait(1s)
      }

      if not tab.is_visible(last_press) { _ = decision.prepare(tab) }
      tab.click(last_press)
    }

    expect entry_count(crew) == with_change + 1
  })
}
