// A review's team, and for its leads, the people who are waiting to join.
import avatar { Avatar }
import browser
import icons { Icon }
import widgets/dialog
import widgets/toasts
import ../../share/duties { Duty }
import ../../src/team { Applicant, Teammate }
import ./badges { DutyBadges, UnusualAddressMark }
import ./review_layout { ReviewLayout }
import ./team_forms { AdmitForm, DutiesForm }

view TeamScreen(review_id: Text) at "/reviews/{review_id}/team" in ReviewLayout {
  live roster = await Server.team.roster(review_id)
  live unfilled = Duty.all.filter(duty => not @roster.team.any(it => it.duties.has(duty)))
  live leads = @roster.team.filter(it => it.duties.lead)

  <title>"Team"</title>
  <header>
    <hgroup>
      <h1>"Team"</h1>
      <p>"A person can have several duties, but can never verify their own safeguard."</p>
    </hgroup>
  </header>
  if @roster.may_take_over {
    <div class="card stack">
      <p>
        "Every lead's account is disabled, so nobody can change this team. If you take over, you'll keep your other duties, and the history will show it."
      </p>
      <div class="row">
        <button class="primary" on.click={await Server.team.take_over(review_id)}>
          "Take over as lead"
        </button>
      </div>
    </div>
  }
  if not @unfilled.is_empty() {
    <p class="alert warning">
      "This team has no {@unfilled.map(duty => Text(duty.name)).join(" or ")} yet."
    </p>
  }
  if not @roster.applicants.is_empty() {
    <div class="card stack">
      <h2>"Waiting to join"</h2>
      <ul class="list">
        for applicant in @roster.applicants {
          <ApplicantRow review_id={review_id} applicant={applicant}/>
        }
      </ul>
    </div>
  }
  <ul class="list team">
    for teammate in @roster.team {
      <TeammateRow review_id={review_id} teammate={teammate} may_change={@roster.may_change}/>
    }
  </ul>
  if @roster.may_change and @leads.count(it => not it.is_disabled) == 1 {
    <p class="muted">
      if @leads.size == 1 {
        "You're the only lead."
      } else {
        "You're the only lead who can sign in."
      }
      " Make someone else one too, since only a lead can change the team."
    </p>
  }
  <JoinLink review_id={review_id}/>
}

view JoinLink(review_id: Text) {
  var link = ""

  // The server draws this screen first, and only the browser knows the site's address.
  task find_link { @link = "{window.origin}/join/{review_id}" }

  <section class="stack">
    <h2>"Invite a colleague"</h2>
    <p class="muted">
      "Send them this link. They'll see nothing of the review until a lead lets them in."
      " If they have no account yet, ask this site's admin to invite them first."
    </p>
    <div class="input">
      <input aria-label="Link to join" readonly value={@link}/>
      <button
        class="ghost small"
        on.click={
          is_copied = await Clipboard.write(@link)
          toasts.show(
            if is_copied { "The link has been copied." } else { "Select the link and copy it." }
          )
        }
      >
        <Icon name={icons.link}/>"Copy"
      </button>
    </div>
  </section>
}

view ApplicantRow(review_id: Text, applicant: Applicant) {
  var is_admitting = false

  <li>
    <Avatar name={applicant.name}/>
    <div>
      {applicant.name}<small>{applicant.email}</small><UnusualAddressMark email={applicant.email}/>
    </div>
    <button class="primary" aria-label="Let {applicant.name} in" on.click={@is_admitting = true}>
      "Let in"
    </button>
    <button
      class="ghost"
      aria-label="Decline {applicant.name}"
      on.click={await Server.team.decline(review_id, applicant.id)}
    >
      "Decline"
    </button>
    if @is_admitting {
      <AdmitForm review_id={review_id} applicant={applicant} on.close={@is_admitting = false}/>
    }
  </li>
}

view TeammateRow(review_id: Text, teammate: Teammate, may_change: Bool) {
  var is_editing = false

  action remove() {
    skip if running

    is_sure = await dialog.confirm(
      "Remove {teammate.name}?",
      detail: "They'll no longer see this review. Their ratings, safeguards and test results still count.",
      accept: "Remove from the team",
      is_destructive: true,
    )
    if is_sure { await Server.team.remove(review_id, teammate.id) }
  }

  <li>
    <Avatar name={teammate.name}/>
    <div>
      <p class="name">
        {teammate.name} if teammate.is_me { " (you)" }
        if teammate.is_disabled { " " <span class="badge danger">"Disabled"</span> }
      </p>
      <p>
        <span class="email muted">{teammate.email}</span>
        <UnusualAddressMark email={teammate.email}/>
      </p>
      <DutyBadges duties={teammate.duties}/>
    </div>
    if may_change and not teammate.is_me {
      <button class="ghost small" aria-label="Remove {teammate.name}" on.click={remove()}>
        "Remove"
      </button>
    }
    if may_change {
      <button
        class="small"
        aria-label="Change the duties of {teammate.name}"
        on.click={@is_editing = true}
      >
        "Duties"
      </button>
    }
    if @is_editing {
      <DutiesForm review_id={review_id} teammate={teammate} on.close={@is_editing = false}/>
    }
  </li>
}
