// A name can have 100 characters of any kind, and mustn't cover anything else. These tests ask
// about the layout, so they run in Chromium.
import test_tabs { BrowserTab, css }
import server/scenarios
import ../share/details { FailureDetails, ReviewDetails }
import ./crew { Crew, clamp, every_duty }
import ./failures
import ./main { play }
import ./people { invited }
import ./reviews
import ./safeguards
import ./sign_off
import ./team

with scenarios, test_tabs

fn expect_name_fits(tab: BrowserTab) {
  (bar, button) = (tab.bounding_box(css(".shell > header")), tab.bounding_box("Sign out"))
  name = tab.bounding_box(css(".signed-in-as .wide-only"))
  expect name.width > 0 and name.x >= bar.x and name.x + name.width <= button.x
  expect button.x + button.width <= bar.x + bar.width
}

test "a name of 55 letters stays in the sidebar, clear of the sign-out button" {
  play(() => {
    (ann, _) = invited("ann", alias: "Wolfeschlegelsteinhausenbergerdorffvoralternwarengewiss")
    id = ann.send(Server.reviews.start(ReviewDetails { product: "Pump" }))
    tab = ann.open_tab("/reviews/{id}")
    tab.resize(1280, 800)
    expect_name_fits(tab)
  })
}

// The widest letters, no spaces, many spaces, line breaks, and text that runs from right to left.
const name_parts: List<Text> = ["W", "﷽", "🩺", "W ", "W\n", "ש"]

fn longest_name(part: Str) -> Text { part.repeat(100 / part.char_count()) }

test "any longest name stays in the sidebar or the top bar, at any width that shows it" {
  set_time_limit(3m)
  play(() => {
    for i, part in name_parts {
      (ann, _) = invited("ann{i}", :staff, alias: longest_name(part))
      id = ann.send(Server.reviews.start(ReviewDetails { product: "Pump" }))
      for screen in ["/reviews/{id}", "/"] {
        tab = ann.open_tab(screen)
        for width in [800, 1280, 2560] {
          tab.resize(width, 800)
          expect_name_fits(tab)
          expect not tab.overflows_horizontally(css("html, .shell > header"))
        }

        tab.close()
      }
    }
  })
}

test "nor does it widen any other screen that shows it" {
  set_time_limit(3m)
  play(() => {
    crew = Crew()
    (ann, ann_id) = invited("ann", :staff, alias: longest_name("W"))
    ann.send(Server.team.ask_to_join(crew.id))
    crew.lena.send(Server.team.admit(crew.id, ann_id, every_duty))
    invited("bo", alias: longest_name("M")).0.send(Server.team.ask_to_join(crew.id))
    crew.rate(ann, ann.send(Server.failures.add(crew.id, FailureDetails { title: "Leak" })), 1, 2)
    _ = ann.send(Server.safeguards.propose(crew.id, 1, clamp(1)))
    ann.send(Server.sign_off.ask(crew.id, "Design freeze"))

    tab = ann.open_tab("/")
    var too_wide = List<Text>()
    for screen in ["/team", "/to-do", "/failures/1", "/history", "/baselines", "/people"] {
      tab.visit(if screen == "/people" { screen } else { "/reviews/{crew.id}{screen}" })
      for width in [390, 1280] {
        tab.resize(width, 800)
        if tab.overflows_horizontally(css("html, main, main li > *")) {
          too_wide.push("{screen} at {width}")
        }
      }
    }

    expect too_wide.is_empty()
  })
}
