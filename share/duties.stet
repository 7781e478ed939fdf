// What a person does on a review's team. No duty includes another, so a lead who also rates
// failures has to be made a reviewer too.

pub table Duty | label: Str | purpose: Str {
  lead         | "Lead"     | "Chooses the team, retires failures, accepts risks and asks for sign-off"
  reviewer     | "Reviewer" | "Rates how serious and how likely each failure is"
  engineer     | "Engineer" | "Proposes safeguards"
  verifier     | "Verifier" | "Records the tests of other people's safeguards"
  approver     | "Approver" | "Signs or declines other people's requests for sign-off"
}

pub data Duties {
  lead: Bool = false,
  reviewer: Bool = false,
  engineer: Bool = false,
  verifier: Bool = false,
  approver: Bool = false,
}

pub fn Duties.has(self, duty: Duty) -> Bool {
  match duty {
    :lead => @lead
    :reviewer => @reviewer
    :engineer => @engineer
    :verifier => @verifier
    :approver => @approver
  }
}

pub fn Duties.is_empty(self) -> Bool {
  not (@lead or @reviewer or @engineer or @verifier or @approver)
}

pub fn Duties.list(self) -> List<Duty> { Duty.all.filter(duty => @has(duty)) }

pub fn Duties.describe(self) -> Text {
  held = @list()
  if held.is_empty() { "Observer" } else { held.map(duty => Text(duty.label)).join(", ") }
}
