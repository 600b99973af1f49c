import ./cast { april, day, march }
import ./state { kitchen, report_by }

test "months are counted from the latest inspection, even if an earlier round's visit was the later" {
  var db = State {}
  db.kitchens.insert("ann", kitchen("Ann's"))
  for (month, visited_on) in [(march, "2027-05-20"), (april, "2027-04-10")] {
    report = Report { ..report_by("bo"), visited_on: day(visited_on), outcome: :inspected([]) }
    db.reports.insert((month, "ann"), report)
  }

  expect of(db, "ann").last_inspected_on == day("2027-05-20")
  expect of(db, "ann").lots(YearMonth { year: 2027, month: 8 }) == 3
}
