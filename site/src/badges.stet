import ../../share/checklist { Severity }

pub view SeverityBadge(severity: Severity) {
  <span class="badge" class.warning={severity is :major} class.danger={severity is :critical}>
    {severity.label}
  </span>
}
