import locale
import ../../share/checklist { Severity }
import ../../src/standing { Urgency }

pub view SeverityBadge(severity: Severity) {
  <span class="badge" class.warning={severity is :major} class.danger={severity is :critical}>
    {severity.label}
  </span>
}

// An open finding's deadline. One that was logged before there were deadlines has none.
pub view Deadline(urgency: Urgency) {
  <span class="deadline" class.danger={urgency.is_overdue}>
    match urgency.due_on {
      none => "No due day"
      some(day) if urgency.is_overdue => "Overdue: was due {locale.date(day)}"
      some(day) => "Due {locale.date(day)}"
    }
  </span>
}
