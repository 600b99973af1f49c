import locale
import time { Date }
import ../../share/checklist { Severity }

pub view SeverityBadge(severity: Severity) {
  <span class="badge" class.warning={severity is :major} class.danger={severity is :critical}>
    {severity.label}
  </span>
}

// An open finding's deadline. One that was logged before there were deadlines has none.
pub view Deadline(due_on: Date?, is_overdue: Bool) {
  <span class="deadline" class.danger={is_overdue}>
    match due_on {
      none => "No due day"
      some(day) if is_overdue => "Overdue: was due {locale.date(day)}"
      some(day) => "Due {locale.date(day)}"
    }
  </span>
}
