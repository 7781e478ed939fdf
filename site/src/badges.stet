// Small labels that several screens use.
import ../../share/duties { Duties }

pub view DutyBadges(duties: Duties) {
  <span class="row duties">
    for duty in duties.list() {
      <span class="badge" class.primary={duty is :lead}>{duty.label}</span>
    }
    if duties.is_empty() { <span class="badge">"Observer"</span> }
  </span>
}
