// A name can have 100 characters of any kind, and mustn't cover anything else. These tests ask
// about the layout, so they run in Chromium.
import test_tabs { BrowserTab, css }
import server/scenarios
import ../share/details { ReviewDetails }
import ./main { play }
import ./people { invited }
import ./reviews

with scenarios, test_tabs

fn expect_name_fits(tab: BrowserTab) {
  (bar, button) = (tab.bounding_box(css(".shell > header")), tab.bounding_box("Sign out"))
  name = tab.bounding_box(css(".signed-in-as .wide-only"))
  expect name.width > 0 and name.x >= bar.x and name.x + name.width <= button.x
  expect button.x + button.width <= bar.x + bar.width
}

test "a name of 55 letters stays in the sidebar, clear of the sign-out button" {
  play(() => {
    (ann, _) = invited("ann", alias: "Wolfeschlegelsteinhausenbergerdorffvoralternwarengewiss")
    id = ann.send(Server.reviews.start(ReviewDetails { product: "Pump" }))
    tab = ann.open_tab("/reviews/{id}")
    tab.resize(1280, 800)
    expect_name_fits(tab)
  })
}
