// These break each rule about sealed visits on purpose, which no mutation can do.
import server/private_rows { Private }
import server/saved_state
import ./roles { Role }
import ./standing
import ./state { Entry, Kitchen, Leaving, Reason, Report, Round }
import ./helpers/cast { april, day, march }
import ./helpers/rows { draw_april, kitchen, report_by, round, save_round }

fn send(edit db: State, visitor_id: Str, kitchen_id: Str, month: YearMonth = march) {
  visit = Visit { month, kitchen_id, visitor_id, due_on: day("2027-03-22"), tiebreak: "" }
  db.sealed.visits.put((month, kitchen_id), visit)
}

// Gives the visit to Bo to this chef, and changes nothing else about it.
fn pass_to(edit db: State, chef: Str) {
  _ = db.sealed.visits.update((march, "bo"), visit => { visit.visitor_id = Text(chef) })
}

fn log(edit db: State, visitor_id: Str, kitchen_id: Str) {
  db.reports.put((march, kitchen_id), report_by(visitor_id))
  db.sealed.close(march, kitchen_id)
}

fn declare(edit db: State, member_id: Str, other_id: Str) {
  db.conflicts.put((member_id, other_id), Private(member_id, Reason { tie: :other, note: "" }))
}

fn round_of(kitchen_ids: [Text]) -> Round {
  entries = kitchen_ids.map(kitchen_id => Entry { kitchen_id, lots: 1, conflict_count: 0 })
  Round { ..round(""), entries }
}

fn disable(edit db: State, id: Str, by: Str = "ann") {
  leaving = Leaving { disabled_by: Text(by), rounds_drawn: db.rounds.size() }
  _ = db.kitchens.update(id, it => { it.leaving = copy leaving })
}

// Returns the rule that this edit breaks, or "". In March, Ann is to visit Bo, Cy is to visit Ann,
// and Ann has visited Di. Whoever makes the edit is a coordinator, which mustn't help them.
fn broken_by(user_id: Str, today: Str = "2027-03-10", make_edit: fn(edit State)) -> Text {
  broken_after(_ => {}, user_id, today, make_edit)
}

// The same, where `prepare` is an earlier change.
fn broken_after(
  prepare: fn(edit State),
  user_id: Str,
  today: Str,
  make_edit: fn(edit State),
) -> Text {
  var before = State {}
  for id in ["ann", "bo", "cy", "di"] { before.kitchens.insert(id, kitchen("Kitchen")) }
  before.rounds.insert(march, round_of(["ann", "bo", "cy", "di"]))
  before.sealed.seeds.insert(march, "seed")
  send(edit before, "ann", "bo")
  send(edit before, "cy", "ann")
  log(edit before, "ann", "di")
  prepare(edit before)

  var after = copy before
  var tx = saved_state.fake_tx(user_id, day(today).start_of_day(), Role.coordinator.rank())
  make_edit(edit after)
  saved_state.run_rules(before, after, edit tx)
  if tx.broken_rule is some(rule) { "{rule.text()}" } else { "" }
}

test "a seed is never changed" {
  expect broken_by("ann", db => db.sealed.seeds.put(march, "other")).contains("drawn once")
}

test "only the draw adds a visit, and only logging it ends it" {
  expect broken_by("ann", db => send(edit db, "di", "cy")).contains("only the draw")
  expect broken_by("ann", db => send(edit db, "di", "cy", april)).contains("only the draw")
  expect broken_by("ann", db => db.sealed.close(march, "bo")).contains("only the draw")
  expect broken_by("ann", db => log(edit db, "ann", "bo")) == ""
}

test "the drum holds each kitchen in the group, with its true lots" {
  expect broken_by("ann", "2027-04-01", db => draw_april(edit db)) == ""
  rigged = broken_by("ann", "2027-04-01", db => {
    var entries = standing.drum_for(db, april)
    match each(0, 1, 2) {
      0 => entries[1].lots += 1
      1 => entries.truncate(3)
      else => entries.push(copy entries[0])
    }

    db.rounds.put(april, Round { ..round(""), entries })
  })

  expect rigged.contains("true lots")
}

test "a draw needs three kitchens" {
  leave_two = broken_after(
    db => {
      for id in ["bo", "di"] { disable(edit db, id) }
    },
    "ann",
    "2027-04-01",
    db => draw_april(edit db),
  )
  expect leave_two.contains("true lots")
}

test "a round's visits are just the pulls of its sealed seed" {
  rigged = broken_by("ann", "2027-04-01", db => {
    drawn = save_round(edit db, april, standing.drum_for(db, april))
    spared = copy (db.kitchens_in_group().first_where(id => not drawn.has(id)) else never)
    visit = Visit { month: april, kitchen_id: spared, due_on: day("2027-04-22"), tiebreak: "" }
    match each(0, 1, 2, 3) {
      0 => db.sealed.close(april, drawn[0])
      1 => db.sealed.visits.put((april, spared), visit)
      2 => db.sealed.seeds.remove(april)
      else => _ = db.rounds.update(april, it => { it.seal = "another" })
    }
  })

  expect rigged.contains("just the pulls")
}

test "a visit keeps its kitchen" {
  moved = broken_by("ann", db => {
    _ = db.sealed.visits.update((march, "bo"), visit => { visit.kitchen_id = "di" })
  })

  expect moved == "a visit keeps its kitchen"
}

test "a visitor can't declare a conflict with the kitchen and keep the visit" {
  expect broken_by("ann", db => declare(edit db, "ann", "bo")).contains("has declared a conflict")
  expect broken_by("ann", db => {
    declare(edit db, "ann", "bo")
    send(edit db, "di", "bo")
  }) == ""
}

test "a kitchen's conflict doesn't take the visit from its visitor, then or at a draw" {
  at_once = broken_by("bo", db => {
    declare(edit db, "bo", "ann")
    send(edit db, "di", "bo")
  })

  at_a_draw = broken_after(db => declare(edit db, "bo", "ann"), "cy", "2027-03-22", db => {
    draw_april(edit db, day("2027-03-22"))
    send(edit db, "di", "bo")
  })

  expect at_once.contains("loses a visit") and at_a_draw.contains("loses a visit")
  expect broken_by("bo", db => declare(edit db, "bo", "ann")) == ""
}

test "nobody is given a visit across a kitchen's conflict, even one that they've just lost" {
  chef = each("di", "ann")
  given = broken_after(db => declare(edit db, "bo", chef), "cy", "2027-04-01", db => {
    draw_april(edit db)
    _ = db.sealed.visits.update((march, "bo"), visit => {
      (visit.visitor_id, visit.due_on) = (Text(chef), day("2027-04-22"))
    })
  })

  expect given == "nobody is given a visit across a conflict"
}

test "nobody is sent to their own visitor" {
  expect broken_by("cy", db => send(edit db, "bo", "ann")) == "nobody is to visit their own visitor"
}

test "nor to the chef who has audited them in that round" {
  swapped = broken_by("cy", db => send(edit db, "di", "ann"))
  expect swapped == "nobody is to visit their own visitor"
}

test "a visit only goes to a chef from the latest drum" {
  to_newcomer = broken_after(
    db => db.kitchens.put("ed", kitchen("Ed's")),
    "ann",
    "2027-03-10",
    db => { send(edit db, "ed", "bo") },
  )

  expect to_newcomer == "a visit only goes to a chef from the latest drum"
}

const off_shortlist = "a left-out visitor's visit stays in its round, and away from their disabler"

// Di has disabled Ann, and Ed has joined.
fn change_the_group(edit db: State) {
  disable(edit db, "ann", by: "di")
  db.kitchens.put("ed", kitchen("Ed's"))
}

test "a draw passes a left-out visitor's visit only within its round, and not to their disabler" {
  (chef, is_listed) = (each("cy", "di", "ed"), each(true, false))
  broken = broken_after(db => change_the_group(edit db), "di", "2027-04-01", db => {
    draw_april(edit db)
    if is_listed { renew_shortlists(edit db) }
    pass_to(edit db, chef)
  })

  expect broken == if chef == "cy" and is_listed { "" } else { off_shortlist }
}

fn shortlist(edit db: State, chefs: List<Text>?) {
  _ = db.sealed.visits.update((march, "bo"), visit => { visit.shortlist = chefs })
}

test "a shortlist holds until the next draw, and no longer" {
  (step, is_allowed) = each((0, true), (1, false), (2, false), (3, false), (4, true))
  broken = broken_after(db => shortlist(edit db, ["ann", "cy"]), "ann", "2027-04-01", db => {
    match step {
      0 => pass_to(edit db, "cy")
      1 => pass_to(edit db, "di")
      2 => shortlist(edit db, none)
      else => draw_april(edit db)
    }

    if step == 4 { shortlist(edit db, none) }
  })

  expect broken == if is_allowed { "" } else { off_shortlist }
}

test "a kitchen remembers who disabled it" {
  expect broken_by("di", db => disable(edit db, "ann", by: "di")) == ""
  expect broken_by("di", db => disable(edit db, "ann", by: "cy")).contains("who disabled it")
  again = broken_after(
    db => disable(edit db, "ann", by: "di"),
    "cy",
    "2027-03-10",
    db => disable(edit db, "ann", by: "cy"),
  )
  expect again.contains("who disabled it")
}

test "a kitchen remembers when it left" {
  (had_left, count) = (each(false, true), each(none, some(0), some(1), some(2)))
  broken = broken_after(db => if had_left { disable(edit db, "di") }, "ann", "2027-03-10", db => {
    disable(edit db, "di")
    _ = db.kitchens.update("di", it => {
      it.leaving = Leaving { disabled_by: "ann", rounds_drawn: count }
    })
  })

  expect if count == 1 { broken == "" } else { broken.contains("when it left") }
}

test "a round names just the kitchens that have left since the draw before" {
  named: List<Text>? = each(some(["di"]), none, some([]), some(["cy", "di"]))
  broken = broken_after(db => disable(edit db, "di"), "ann", "2027-04-01", db => {
    draw_april(edit db)
    _ = db.rounds.update(april, it => { it.left_out = copy named })
  })

  expect if named == some(["di"]) { broken == "" } else { broken.contains("names just") }
}

test "a change to the members changes no visit" {
  meddling = broken_by("ann", db => {
    if each(true, false) { disable(edit db, "cy") } else { db.names.put("ed", "Ed") }
    send(edit db, "di", "bo")
  })

  expect meddling == "a change to the members changes no visit"
}

test "a round isn't dated ahead, which would make its visitors late" {
  expect broken_by("ann", "2027-03-31", db => draw_april(edit db)) == ""
  expect broken_by("ann", "2027-03-30", db => draw_april(edit db)) == "a round isn't dated ahead"
}

test "a visitor loses a visit only by choice, their own conflict, leaving or lateness" {
  expect broken_by("ann", db => send(edit db, "di", "bo")) == ""
  expect broken_by("bo", "2027-04-01", db => send(edit db, "di", "bo")).contains("loses a visit")

  once_disabled = broken_after(db => disable(edit db, "ann"), "bo", "2027-03-10", db => {
    send(edit db, "di", "bo")
  })

  expect once_disabled.contains("loses a visit")

  once_out_of_the_drum = broken_after(db => disable(edit db, "ann"), "bo", "2027-03-10", db => {
    draw_april(edit db, day("2027-03-10"))
    renew_shortlists(edit db)
    pass_to(edit db, "di")
  })

  expect once_out_of_the_drum == ""

  (today, is_late) =
    each(("2027-03-21", false), ("2027-03-22", false), ("2027-03-23", true), ("2027-04-01", true))
  at_a_draw = broken_by("bo", today, db => {
    draw_april(edit db, day(today))
    send(edit db, "di", "bo")
  })

  expect (at_a_draw == "") == is_late
}

test "a visitor who has been in no drum doesn't lose their visit between draws" {
  taken =
    broken_after(db => pass_to(edit db, "ed"), "bo", "2027-03-10", db => pass_to(edit db, "di"))
  expect taken.contains("loses a visit")
}

test "only its visitor logs a visit, and in their own name" {
  expect broken_by("di", db => log(edit db, "di", "cy")) == "only its visitor logs a visit"
  expect broken_by("di", db => log(edit db, "di", "bo")) != ""
  expect broken_by("ann", db => log(edit db, "di", "bo")).contains("own name")
}

test "a report says just when its kitchen has declared a conflict with its visitor" {
  (has_declared, was_opposed) = (each(false, true), each(false, true))
  broken = broken_after(
    db => if has_declared { declare(edit db, "bo", "ann") },
    "ann",
    "2027-03-10",
    db => {
      db.reports.put((march, "bo"), Report { ..report_by("ann"), was_opposed })
      db.sealed.close(march, "bo")
    },
  )

  expect broken == if was_opposed == has_declared { "" } else { "every audit is impartial" }
}

test "a visitor can't log an audit of a kitchen that they've declared a conflict with" {
  with_conflict = broken_by("ann", db => {
    declare(edit db, "ann", "bo")
    log(edit db, "ann", "bo")
  })

  expect with_conflict == "every audit is impartial"
}
