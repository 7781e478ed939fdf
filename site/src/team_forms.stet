// The forms in which a lead gives someone their duties.
import editing { Draft }
import ../../share/duties { Duties, Duty }
import ../../src/team { Applicant, Teammate }
import ./form_parts { FormButtons, FormDialog }

pub view AdmitForm(review_id: Text, applicant: Applicant, on.close) {
  var draft = Draft<Duties>.blank()

  <FormDialog title="What will {applicant.name} do?" on.close={on.close()}>
    <form
      edits={edit @draft}
      key={applicant.id}
      on.submit={await Server.team.admit(review_id, applicant.id, form)}
    >
      <DutyFields draft={edit @draft}/>
      <FormButtons submit="Add to the team" on.cancel={on.close()}/>
    </form>
  </FormDialog>
}

pub view DutiesForm(review_id: Text, teammate: Teammate, on.close) {
  var draft = Draft.of(teammate.duties)

  <FormDialog title="What does {teammate.name} do?" on.close={on.close()}>
    <form
      edits={edit @draft}
      key={teammate.id}
      on.submit={
        await Server.team.set_duties(review_id, teammate.id, form)
        on.close()
      }
    >
      <DutyFields draft={edit @draft}/>
      <FormButtons submit="Save" on.cancel={on.close()}/>
    </form>
  </FormDialog>
}

view DutyFields(edit draft: Draft<Duties>) {
  <div class="choices">
    <DutyBox duty={:lead} is_held={edit @draft.lead}/>
    <DutyBox duty={:reviewer} is_held={edit @draft.reviewer}/>
    <DutyBox duty={:engineer} is_held={edit @draft.engineer}/>
    <DutyBox duty={:verifier} is_held={edit @draft.verifier}/>
    <DutyBox duty={:approver} is_held={edit @draft.approver}/>
  </div>
  <small class="muted">
    "Someone with no duty is an observer, who sees everything and changes nothing."
  </small>
}

view DutyBox(duty: Duty, edit is_held: Draft<Bool>) {
  <label class="choice">
    <input type="checkbox" aria-label={duty.label} checked={edit @is_held}/>
    <span>{duty.label}<small>{duty.purpose}</small></span>
  </label>
}
