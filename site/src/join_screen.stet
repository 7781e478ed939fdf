// Where the link that a lead hands out leads.
import ../../src/team
import ./layout { HomeLayout }

view JoinScreen(review_id: Text) at "/join/{review_id}" in HomeLayout {
  live door = await Server.team.door(review_id)

  <title>"Join a review"</title>
  <div class="card stack sign-in">
    <hgroup>
      <h1>
        if @door is :on_team(product) { {product} } else { "Join a review" }
      </h1>
      <p>"Design risk review"</p>
    </hgroup>
    match @door {
      :outside => {
        <p>
          "Its leads will see your name and email address, and can then let you in. The whole team will see your address once you're in."
        </p>
        <button class="primary" on.click={await Server.team.ask_to_join(review_id)}>
          "Ask to join"
        </button>
      }
      :waiting => <p role="status">
        "You've asked to join. This page will change when a lead answers."
      </p>
      :on_team(_) => {
        <p role="status">"You're on the team."</p>
        <a class="button primary" href="/reviews/{review_id}">"Open the review"</a>
      }
    }
  </div>
}
