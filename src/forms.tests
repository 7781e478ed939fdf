// What every form in a dialog has to do. Give a new one that takes text a row here.
import test_tabs { css }
import server/scenarios
import ./crew { Crew, clamp, every_duty }
import ./main { play }
import ./safeguards

with scenarios

table Form   | screen: Str   | opener: Str             | field: Str {
  settings   | ""            | "Settings"              | "Scope (optional)"
  failure    | "/failures"   | "List a failure"        | "Cause (optional)"
  rewording  | "/failures/1" | "Reword"                | "Harm (optional)"
  retirement | "/failures/1" | "Retire"                | "Why does it no longer apply?"
  rating     | "/failures/1" | "Rate this failure"     | "Your reasoning (optional)"
  proposal   | "/failures/1" | "Propose a safeguard"   | "How it works (optional)"
  revision   | "/failures/1" | "Edit S1.2"             | "How it works (optional)"
  result     | "/failures/1" | "Record a test of S1.1" | "Evidence"
}

test "Escape closes an untouched form, and loses text only when told to" with test_tabs {
  chosen = Form.all[each(0..Form.all.size)]
  play(() => {
    crew = Crew()
    _ = crew.propose(crew.list_rated("Free flow", 5, 4), 2)
    al = crew.add("Al", every_duty)
    _ = al.send(Server.safeguards.propose(crew.id, 1, clamp(1)))
    tab = crew.open(al, chosen.screen)
    tab.click(chosen.opener)
    tab.press("escape")
    expect tab.count(css("dialog")) == 0

    tab.click(chosen.opener)
    tab.type(chosen.field, "An hour's work")
    tab.press("escape")
    expect tab.is_visible("Discard what you've entered?")
    tab.press("escape")
    expect tab.value(chosen.field) == "An hour's work"
    tab.press("escape")
    tab.click("Discard")
    expect tab.count(css("dialog")) == 0
  })
}
