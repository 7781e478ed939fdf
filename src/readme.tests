// The example in README.md, press by press. test/first_start.py takes the built server through it.
import test_tabs { BrowserTab, css, open_tab }
import server/scenarios { becomes_true, checkpoint }
import ./account { address, mailed_code, sign_in_by_form }
import ./main { play }

with scenarios, test_tabs

// Returns the code that ends their link.
fn invite(office: BrowserTab, name: Str) -> Text {
  since = checkpoint()
  office.type("Their name", name)
  office.type("Their email", address(name))
  office.click("Invite")
  mailed_code(name, since)
}

fn follow_invitation(tab: BrowserTab, name: Str, code: Str) {
  tab.visit("/reset#{code}")
  tab.type("Password", "her-password")
  tab.click("Set password")
  tab.click("Sign in with it")
  sign_in_by_form(tab, name, "her-password")
}

// Steps 2 to 5. Returns Ann's window and Vera's.
fn gather_team() -> (BrowserTab, BrowserTab) {
  (ann, vera) = (open_tab("/"), open_tab("/", browser: "private"))
  sign_in_by_form(ann, "admin", "a-password")
  ann.click("People")
  (anns_code, veras_code) = (invite(ann, "Ann"), invite(ann, "Vera"))
  follow_invitation(ann, "ann", anns_code)
  follow_invitation(vera, "vera", veras_code)

  ann.click("Start a review")
  ann.type("Product", "Infusion pump")
  for label in ["Start", "Team", "Change the duties of Ann", "Reviewer", "Engineer", "Save"] {
    ann.click(label)
  }

  vera.visit("/join/{ann.value("Link to join").cut_last('/').1 else never}")
  vera.click("Ask to join")
  expect becomes_true(15s, () => ann.is_visible("Let Vera in"))
  for label in ["Let Vera in", "Verifier", "Add to the team"] { ann.click(label) }
  (ann, vera)
}

fn proven_and_promised(tab: BrowserTab) -> List<Text> {
  tab.texts(css(".basis-proven .score, .basis-promised .score"))
}

test "README.md's example goes from an empty server to a pass, with the scores that it gives" {
  play(() => {
    (ann, vera) = gather_team()
    for label in ["Failures", "List a failure"] { ann.click(label) }
    ann.type("What could fail?", "Free flow")
    ann.click("Add")
    expect proven_and_promised(ann).is_empty()

    for label in ["Rate this failure", "5 Catastrophic", "4 Probable", "Save rating"] {
      ann.click(label)
    }

    expect proven_and_promised(ann) == ["20", "20"]

    ann.click("Propose a safeguard")
    ann.type("Safeguard", "Spring clamp")
    ann.type("Test that would prove it", "Open the door 500 times")
    for label in ["1 Improbable", "Propose"] { ann.click(label) }
    expect proven_and_promised(ann) == ["20", "5"]

    expect becomes_true(15s, () => vera.is_visible("Open the review"))
    vera.click("Open the review")
    vera.click(css("nav a", showing: "To do"))
    for label in ["Spring clamp", "Record a test of S1.1", "Passed"] { vera.click(label) }
    vera.type("Evidence", "No flow")
    vera.click("Record result")
    expect proven_and_promised(vera) == ["5", "5"]
  })
}
