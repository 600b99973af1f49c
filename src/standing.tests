import ./helpers/cast { april, day, inspection, march }
import ./helpers/rows { kitchen, report_by }

test "months are counted from the latest inspection, even if an earlier round's visit was the later" {
  var db = State {}
  db.kitchens.insert("ann", kitchen("Ann's"))
  for (month, visited_on) in [(march, "2027-05-20"), (april, "2027-04-10")] {
    report = Report { ..report_by("bo"), visited_on: day(visited_on), outcome: :inspected([]) }
    db.reports.insert((month, "ann"), report)
  }

  expect of(db, "ann").last_inspected_on == day("2027-05-20")
  expect of(db, "ann").lots(YearMonth { year: 2027, month: 8 }) == 3
}

test "a kitchen is charged for its own unfixed findings, each time that they were found" {
  var db = State {}
  for id in ["ann", "anna"] { db.kitchens.insert(id, kitchen("Kitchen")) }
  may = YearMonth { year: 2027, month: 5 }
  found = inspection([(:pests, :critical), (:dates, :minor)]).answers
  for key in [(march, "ann"), (april, "ann"), (may, "anna")] {
    report = Report { ..report_by("bo"), visited_on: key.0.first_day(), outcome: :inspected(found) }
    db.reports.insert(key, report)
  }

  db.reports.insert((may, "ann"), Report { ..report_by("bo"), visited_on: may.first_day() })
  db.fixes.insert((march, "ann", "pests"), Fix { note: "Traps", review: :signed_off("bo") })
  db.fixes.insert((april, "ann", "pests"), Fix { note: "Cat", review: :sent_back("bo", "No") })
  db.fixes.insert((april, "ann", "dates"), Fix { note: "Labels" })

  // Ann turned her visitor away in May, so she has 1 + 2 months + (1) + (4 + 1).
  july = YearMonth { year: 2027, month: 7 }
  expect drum_for(db, july).map(entry => Int(entry.lots)) == [9, 1 + 1 + 5]
}
