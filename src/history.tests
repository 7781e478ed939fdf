import calls { Edit }
import test_tabs { css }
import server/scenarios
import ../share/details { ReviewDetails }
import ./account { joined }
import ./main { play }
import ./reviews

test "the older entries start where the newest fifty end" with scenarios, test_tabs {
  play(() => {
    ann = joined("ann")
    id = ann.send(Server.reviews.start(ReviewDetails { product: "v0" }))
    for n in 1..=51 {
      change = Edit.of(ReviewDetails { product: "v{n - 1}" }, ReviewDetails { product: "v{n}" })
      _ = ann.send(Server.reviews.update(id, change))
    }

    tab = ann.open_tab("/reviews/{id}/history")
    newest = tab.texts(css(".detail"))
    expect newest.size == 50 and newest[49].starts_with("Product: v2 ")
    tab.click("Older entries")
    expect tab.texts(css(".summary")) == ["ann changed the settings", "ann started the review"]
  })
}
