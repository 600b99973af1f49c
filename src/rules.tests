import ./cast { april, march }
import ./state { report_by }

test "nobody logs an audit of their own kitchen, or of their visitor in that round" {
  var before = State {}
  before.reports.insert((march, "ann"), report_by("bo"))
  (month, visitor_id, is_impartial) =
    each((march, "bo", false), (march, "ann", false), (march, "cy", true), (april, "ann", true))

  var after = copy before
  after.reports.insert((month, "bo"), report_by(visitor_id))
  expect audits_are_impartial(before, after) == is_impartial
}
