// These tests break each rule in `State.rules` on purpose. The mutations never do, so nothing else
// would notice if a rule were weakened or removed.
import ./helpers/cast { april, march }
import ./helpers/rows { draw_april, kitchen, report_by, round }

// Returns whether the rules let `user_id` make this edit, starting from a State in which Ann has
// a kitchen, a conflict with Di that she has taken back once before, and a report by Bo with one
// finding fixed after a reminder.
fn is_allowed(user_id: Str, role: Int = 0, make_edit: fn(edit State)) -> Bool {
  var before = State {}
  before.kitchens.insert("ann", kitchen("Ann's"))
  for id in ["bo", "di"] { before.kitchens.insert(id, kitchen("Kitchen")) }
  before.conflicts.insert(("ann", "di"), Private("ann", Reason { tie: :dispute, note: "" }))
  before.take_backs.insert(("ann", "di"), TakeBacks { month: march, count: 1 })
  before.rounds.insert(march, round("first"))
  before.reports.insert((march, "ann"), report_by("bo"))
  before.fixes.insert((march, "ann", "dates"), Fix { note: "Done", review: :signed_off("bo") })
  before.reminders.insert((march, "ann", "dates"), march.last_day())
  var after = copy before, tx = saved_state.fake_tx(user_id, april.first_day().start_of_day(), role)
  make_edit(edit after)
  saved_state.run_rules(before, after, edit tx)
  tx.broken_rule is none  // It's an Error, whose text() is the rule's message, or else its name.
}

test "only a coordinator can set someone else's name" {
  expect is_allowed("ann", current => current.names.put("ann", "Ann"))
  expect not is_allowed("bo", current => current.names.put("ann", "Ann"))
  expect is_allowed("bo", Role.coordinator.rank(), current => current.names.put("ann", "Ann"))
}

test "only its member describes a kitchen" {
  expect is_allowed("ann", current => current.kitchens.put("ann", kitchen("Renamed")))
  expect not is_allowed("bo", current => current.kitchens.put("ann", kitchen("Renamed")))
  expect not is_allowed("bo", current => current.kitchens.put("cy", kitchen("Cy's")))
}

test "a kitchen keeps the day that it joined" {
  newer = Kitchen { ..kitchen("Ann's"), joined_on: time.Date { year: 2027, month: 3, day: 1 } }
  expect not is_allowed("ann", current => current.kitchens.put("ann", newer))
  expect not is_allowed("ann", current => current.kitchens.remove("ann"))
}

test "only a coordinator takes a kitchen out of the group" {
  gone = Kitchen { ..kitchen("Ann's"), leaving: Leaving { disabled_by: "bo", rounds_drawn: 1 } }
  expect not is_allowed("bo", current => current.kitchens.put("ann", gone))
  expect not is_allowed("ann", current => current.kitchens.put("ann", Kitchen {
    ..gone,
    leaving: Leaving { disabled_by: "ann", rounds_drawn: 1 },
  }))

  expect is_allowed("bo", Role.coordinator.rank(), current => current.kitchens.put("ann", gone))
}

test "a member declares and takes back only their own conflicts" {
  reason = Private("ann", Reason { tie: :other, note: "" })
  expect is_allowed("ann", current => current.conflicts.put(("ann", "cy"), reason))
  expect not is_allowed("cy", current => current.conflicts.put(("ann", "cy"), reason))
  expect is_allowed("ann", current => take_back(edit current, march, 2))
  expect not is_allowed("di", current => take_back(edit current, march, 2))
}

fn take_back(edit db: State, month: YearMonth, count: Int) {
  db.conflicts.remove(("ann", "di"))
  db.take_backs.put(("ann", "di"), TakeBacks { month, count })
}

test "a conflict is counted each time that it's taken back" {
  expect is_allowed("ann", current => take_back(edit current, april, 1))
  expect not is_allowed("ann", current => take_back(edit current, march, each(1, 3)))
  expect not is_allowed("ann", current => current.conflicts.remove(("ann", "di")))
  expect not is_allowed("ann", current => current.take_backs.remove(("ann", "di")))

  second = TakeBacks { month: march, count: 2 }
  expect not is_allowed("di", current => current.take_backs.put(("ann", "di"), second))
}

test "a round is drawn once, by a coordinator, and never changed" {
  coordinator = Role.coordinator.rank()
  expect is_allowed("bo", coordinator, current => draw_april(edit current))
  expect not is_allowed("bo", current => draw_april(edit current))
  expect not is_allowed("bo", coordinator, current => current.rounds.put(march, round("other")))
  expect not is_allowed("bo", coordinator, current => current.rounds.remove(march))
}

test "a report is never changed or removed" {
  rewritten = Report { ..report_by("bo"), summary: "Spotless" }
  expect not is_allowed("bo", current => current.reports.put((march, "ann"), rewritten))
  expect not is_allowed(each("ann", "bo"), current => current.reports.remove((march, "ann")))
}

test "a kitchen reports its own fixes, someone else reviews them, and a sign-off is final" {
  (reported, signed) = (Fix { note: "Done" }, Fix { note: "Done", review: :signed_off("bo") })
  expect is_allowed("ann", current => current.fixes.put((march, "ann", "pests"), reported))
  expect not is_allowed("bo", current => current.fixes.put((march, "ann", "pests"), reported))
  expect is_allowed("bo", current => current.fixes.put((march, "ann", "pests"), signed))
  expect not is_allowed("ann", current => current.fixes.put((march, "ann", "pests"), signed))
  expect not is_allowed("ann", current => current.fixes.put((march, "ann", "dates"), reported))
  expect not is_allowed("bo", current => current.fixes.remove((march, "ann", "dates")))
}

test "a fix is reviewed by its finder or a coordinator, who has no conflict with the kitchen" {
  coordinator = Role.coordinator.rank()
  (user_id, role, signed_as, is_entitled) = each(
    ("bo", 0, "bo", true),
    ("cy", coordinator, "cy", true),
    ("cy", 0, "cy", false),
    ("di", coordinator, "di", false),
    ("cy", coordinator, "bo", false),
  )

  review: Review = each(:signed_off(signed_as), :sent_back(signed_as, "Not enough"))
  fix = Fix { note: "Done", review }
  expect is_allowed(user_id, role, current => current.fixes.put((march, "ann", "pests"), fix))
    == is_entitled
}

test "a reminder is never forgotten" {
  today = april.first_day()
  expect is_allowed("", current => current.reminders.put((march, "ann", "pests"), today))
  expect not is_allowed("", current => current.reminders.put((march, "ann", "dates"), today))
  expect not is_allowed("", current => current.reminders.remove((march, "ann", "dates")))
}

test "the chefs on call are those of the latest round, even in a new year" {
  var db = State {}
  expect db.chefs_on_call().is_empty()
  for (year, month, kitchen_id) in [(2027, 12, "ann"), (2028, 1, "bo"), (2027, 2, "cy")] {
    entries = [Entry { kitchen_id, lots: 1, conflict_count: 0 }]
    db.rounds.insert(YearMonth.parse("{year}-{month.zero_pad(2)}") else never, Round {
      ..round(""),
      entries,
    })
  }

  expect db.chefs_on_call() == ["bo"]
}
