import calls { Seen }
import test_tabs { css, open_tab }
import server/scenarios
import ../share/details { FailureDetails, RatingDetails }
import ./account { new_user, sign_in_by_form }
import ./crew { Crew, every_duty, recruit, scores_of }
import ./failures
import ./main { play }
import ./ratings
import ./register

with scenarios

test "someone signs in and starts a review, which they lead and nobody else sees" with test_tabs {
  play(() => {
    (_, tab) = (new_user("ann"), open_tab("/"))
    sign_in_by_form(tab, "ann", "a-password")
    tab.click("Start a review")
    tab.type("Product", "Infusion pump")
    tab.type("Highest acceptable score", "26")
    tab.click("Start")
    expect tab.is_visible("Choose a score from 1 to 25.")

    tab.type("Highest acceptable score", "8")
    tab.click("Start")
    tab.visit("/")
    expect tab.texts(css(".review-card h2")) == ["Infusion pump"]
    expect tab.texts(css(".review-card .badge")) == ["Lead"]
    expect new_user("bo").send(Server.reviews.mine()).is_empty()
  })
}

test "signing out clears every tab" with test_tabs {
  play(() => {
    ann = new_user("ann")
    _ = ann.send(Server.reviews.start(ReviewDetails { product: "Infusion pump" }))
    tab = ann.open_tab("/")
    expect tab.is_visible("Infusion pump")
    ann.open_tab("/").click("Sign out")
    expect tab.is_visible("Sign in") and not tab.is_visible("Infusion pump")
  })
}

test "a lead changes the limit, and the history has it as it was and as it is" with test_tabs {
  play(() => {
    ann = new_user("ann")
    id = ann.send(Server.reviews.start(ReviewDetails { product: "Pump" }))
    tab = ann.open_tab("/reviews/{id}")
    tab.click("Settings")
    tab.type("Highest acceptable score", "12")
    tab.click("Save")
    tab.click("History")
    expect tab.texts(css(".summary"))
      == ["ann (ann@example.com) changed the settings", "ann (ann@example.com) started the review"]
    expect tab.texts(css(".detail"))
      == ["Product: Pump Highest acceptable score: 12", "Product: Pump Highest acceptable score: 9"]
  })
}

test "duties in one review give nobody a say in another, and their scores don't mix" {
  play(() => {
    crew = Crew()
    _ = crew.propose(crew.list_rated("Free flow", 5, 4), 2)
    dock_id = crew.emil.send(Server.reviews.start(ReviewDetails { product: "Dock" }))
    al = recruit(crew.emil, dock_id, "Al", every_duty)
    number = crew.emil.send(Server.failures.add(dock_id, FailureDetails { title: "Loose plug" }))
    rating = Edit.of(none, some(RatingDetails { seriousness: 2, likelihood: 3 }))
    _ = al.send(Server.ratings.rate(dock_id, number, Seen.of(1), rating))
    expect crew.scores(1) == [20, 20, 10]
    expect scores_of(crew.emil.send(Server.register.dossier(dock_id, 1)).summary.risk) == [6, 6, 6]

    pump = ReviewDetails { product: "Infusion pump" }
    relaxing = Server.reviews.update(crew.id, Edit.of(pump, ReviewDetails { ..pump, limit: 25 }))
    expect crew.emil.send(relaxing) fails e and e.kind is :forbidden
  })
}
