// The frame around a review's screens.
import icons { Icon }
import router
import ../../src/account
import ../../src/agenda
import ../../src/reviews
import ./layout { Brand, Layout, SignedInAs }

pub view ReviewLayout(review_id: Text, children: view()) at "/reviews/{review_id}" in Layout {
  live name = await Server.account.my_name()
  live review = await Server.reviews.one(review_id)
  live to_do = await Server.agenda.mine(review_id)
  live section = router.segments().get(2) else ""

  task live { await Server.follow_changes() }

  <div class="shell side">
    <header>
      <Brand/>
      <p class="product wide-only">
        <strong>{@review.details.product}</strong>
        <small class="muted">{@review.my_duties.describe()}</small>
      </p>
      <nav>
        <a href="/reviews/{review_id}" aria-current={if @section == "" { "page" }}>
          <Icon name={icons.list_ordered}/>"Rankings"
        </a>
        <a href="/reviews/{review_id}/failures" aria-current={if @section == "failures" { "page" }}>
          <Icon name={icons.triangle_alert}/>"Failures"
        </a>
        <a href="/reviews/{review_id}/to-do" aria-current={if @section == "to-do" { "page" }}>
          <Icon name={icons.list_checks}/>"To do"
          if @to_do.size > 0 { <span class="badge primary end">"{@to_do.size}"</span> }
        </a>
        <a
          href="/reviews/{review_id}/baselines"
          aria-current={if @section == "baselines" { "page" }}
        >
          <Icon name={icons.signature}/>"Baselines"
        </a>
        <a href="/reviews/{review_id}/team" aria-current={if @section == "team" { "page" }}>
          <Icon name={icons.users}/>"Team"
        </a>
        <a href="/reviews/{review_id}/history" aria-current={if @section == "history" { "page" }}>
          <Icon name={icons.scroll_text}/>"History"
        </a>
        <a href="/" class="wide-only"><Icon name={icons.folder_open}/>"All reviews"</a>
      </nav>
      <SignedInAs name={@name}/>
    </header>
    <main class="flow">children()</main>
  </div>
}
