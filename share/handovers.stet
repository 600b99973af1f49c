// Why a visit passed from one visitor to another. A finished round lists these for everyone.
// `kitchen_declared` is only in data that earlier releases saved.

pub table Handover | label: Str {
  withdrew         | "A visitor withdrew"
  overdue          | "A visitor ran out of time"
  left_group       | "A visitor left the group"
  visitor_declared | "A visitor declared a conflict"
  kitchen_declared | "The kitchen declared a conflict with its visitor"
}
