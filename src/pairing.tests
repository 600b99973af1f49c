const march = YearMonth { year: 2027, month: 3 }
const due = Date { year: 2027, month: 3, day: 22 }

type ChefNumber = Int where 0 <= it < 5

fn waiting(kitchen_id: Str, tiebreak: Str = "") -> Visit {
  Visit { month: march, kitchen_id, due_on: due, tiebreak }
}

fn group_of(chefs: [Text], conflicts: [(Text, Text)] = []) -> Group {
  Group { chefs, conflicts: Set.of(conflicts), audits: Set() }
}

fn visitors(visits: [Visit]) -> List<Text> { visits.map(visit => visit.visitor_id else "nobody") }

test "a kitchen's only possible visitor isn't spent on a swap" {
  // Only Ann may visit Bo, so Bo mustn't be sent to Ann.
  group = group_of(["ann", "bo", "cy"], [("bo", "cy")])
  tiebreak = "{each(0..20)}"
  visits = settle([waiting("ann", tiebreak), waiting("bo", tiebreak)], group, due)
  expect visitors(visits) == ["cy", "ann"]
}

test "nobody visits a chef who has already audited them in that round" {
  var group = group_of(["ann", "bo"])
  group.audits.add(Audit { month: march, visitor_id: "ann", kitchen_id: "bo" })
  april = Visit { ..waiting("ann"), month: YearMonth { year: 2027, month: 4 } }
  expect visitors(settle([waiting("ann"), april], group, due)) == ["nobody", "bo"]
}

test "nobody gets a second visit while another chef has none" {
  chefs: List<Text> = ["a", "b", "c", "d", "e", "f", "g", "h", "i"]
  tiebreak = "{each(0..20)}"
  visits = settle(chefs[..3].map(id => waiting(id, tiebreak)), group_of(chefs), due)
  expect Set.of(visitors(visits)).size == 3
}

test "equal candidates are chosen about equally often" {
  group = group_of(["ann", "bo", "cy", "di"])
  chosen = List.filled_by(600, n => copy visitors(settle([waiting("ann", "{n}")], group, due))[0])
  for chef in ["bo", "cy", "di"] { expect 160 < chosen.count(it => it == chef) < 240 }
}

test "a visitor who stands down or is barred is replaced, and the reason is kept" {
  visit = Visit { ..waiting("ann"), visitor_id: "bo" }
  everyone: List<Text> = ["ann", "bo", "cy"]
  cases: List<(Visit, Group, Handover)> = [
    (visit.handed_over(:withdrew), group_of(everyone), :withdrew),
    (visit.handed_over(:overdue), group_of(everyone), :overdue),
    (visit.handed_over(:left_group), group_of(["ann", "cy"]), :left_group),
    (visit, group_of(everyone, [("bo", "ann")]), :visitor_declared),
  ]

  for (before, group, why) in cases {
    after = settle([before], group, due)
    expect visitors(after) == ["cy"] and after[0].handovers == [why]
  }
}

test "a passing conflict doesn't win a drawn kitchen an assignment that would give it away" {
  // Only Ann may visit Bo, but Bo is to visit Ann.
  everyone: List<Text> = ["ann", "bo", "cy"]
  before = [Visit { ..waiting("ann"), visitor_id: "bo" }, waiting("bo")]
  declared = settle(before, group_of(everyone, [("bo", "cy"), ("ann", "bo")]), due)
  expect visitors(settle(declared, group_of(everyone, [("bo", "cy")]), due)) == ["bo", "nobody"]
}

test "nor does its visitor's dropping out" {
  before = [Visit { ..waiting("ann"), visitor_id: "bo" }.handed_over(:withdrew), waiting("bo")]
  expect visitors(settle(before, group_of(["ann", "bo", "cy"], [("bo", "cy")]), due))
    == ["cy", "nobody"]
}

test "a visitor keeps the visit through the kitchen's conflict" {
  before: List<Visit> = [Visit { ..waiting("ann"), visitor_id: "bo" }]
  expect settle(before, group_of(["ann", "bo", "cy"], [("ann", "bo")]), due) == before
}

test "a visitor who isn't among the chefs keeps their visit, and is given no other" {
  before = [Visit { ..waiting("ann"), visitor_id: "di" }, waiting("bo")]
  expect visitors(settle(before, group_of(["ann", "bo"], [("ann", "bo")]), due)) == ["di", "nobody"]
}

test "a passing conflict doesn't leave a kitchen with no visitor" {
  before = [Visit { ..waiting("ann"), visitor_id: "bo" }]
  declared = settle(before, group_of(["ann", "bo"], [each(("ann", "bo"), ("bo", "ann"))]), due)
  expect visitors(settle(declared, group_of(["ann", "bo"]), due)) == ["bo"]
}

// The most of these kitchens that could have visitors, found by trying every pairing.
fn most_visits(kitchens: [Text], group: Group, sent: [(Text, Text)]) -> Int {
  host = kitchens.first() else return 0
  var most = most_visits(kitchens[1..], group, sent)
  for chef in group.chefs {
    has_conflict = group.conflicts.has((chef, host)) or group.conflicts.has((host, chef))
    if chef == host or has_conflict or sent.has((host, chef)) { continue }
    most = max(most, 1 + most_visits(kitchens[1..], group, sent + [(chef, host)]))
  }

  most
}

test "a round gets as many visitors as any pairing could give it" (
  conflicts: List<(ChefNumber, ChefNumber)>,
  drawn: List<ChefNumber>,
  tiebreak: Text,
) {
  few = conflicts[..min(conflicts.size, 12)].map(((a, b)) => ("{a}", "{b}"))
  group = group_of(["0", "1", "2", "3", "4"], few)
  kitchens = group.chefs.filter(id => drawn.any(number => "{number}" == id))
  visits = settle(kitchens.map(id => waiting(id, tiebreak)), group, due)
  expect visits.count(visit => visit.visitor_id is not none) == most_visits(kitchens, group, [])
}

// The visits that "0" has, by their kitchens.
fn own_hosts(visits: [Visit]) -> List<Text> {
  visits.filter(visit => visit.visitor_id == "0").map(visit => copy visit.kitchen_id)
}

// Whether or not "0" is drawn, so that what's left of their assignments can't tell them.
test "passing conflicts win a chef no visit, and cost them only those to the kitchens named" (
  conflicts: List<(ChefNumber, ChefNumber)>,
  drawn: List<ChefNumber>,
  withdrawals: List<ChefNumber>,
  passing: List<ChefNumber>,
  tiebreak: Text,
) {
  chefs: List<Text> = ["0", "1", "2", "3", "4"]
  lasting = conflicts[..min(conflicts.size, 8)].map(((a, b)) => ("{a}", "{b}"))
  group = group_of(chefs, lasting)
  kitchens = chefs.filter(id => drawn.any(number => "{number}" == id))
  var visits = settle(kitchens.map(id => waiting(id, tiebreak)), group, due)
  for at in withdrawals[..min(withdrawals.size, 6)].filter(at => at < visits.size) {
    visits[at] = visits[at].handed_over(:withdrew)
    visits = settle(visits, group, due)
  }

  before = own_hosts(visits)
  var declared = Set<Text>()
  for other in passing.map(number => "{number}") {
    if declared.has(other) { _ = declared.swap_remove(other) } else { _ = declared.add(other) }
    in_force = chefs.filter(id => declared.has(id)).map(id => (Text("0"), copy id))
    visits = settle(visits, group_of(chefs, lasting + in_force), due)
    expect own_hosts(visits).all(host => before.has(host))

    // One that they've given up comes back as soon as it may, unless another chef has taken it.
    for visit in visits.filter(
      it => before.has(it.kitchen_id) and not declared.has(it.kitchen_id)
    ) {
      expect visit.visitor_id is not none
      expect visit.visitor_id == "0" or passing.any(number => "{number}" == visit.kitchen_id)
    }
  }
}
