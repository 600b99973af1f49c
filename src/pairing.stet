// Choosing who visits each drawn kitchen. A member and their kitchen have the same id.
import sha256
import time { Date, YearMonth }
import ../share/handovers { Handover }

// A visit that has been drawn and not yet logged.
pub data Visit {
  month: YearMonth,
  kitchen_id: Text,
  visitor_id: Text? = none,  // It's none while nobody may go.
  due_on: Date,

  // A secret that decides between equal candidates, so that withdrawing never shuffles them anew.
  tiebreak: Text,
  former_visitors: List<Text> = [],
  excused: List<Text> = [],  // These aren't to be asked for now, as after a withdrawal.
  handovers: List<Handover> = [],

  // If the latest draw left its visitor out, these are the only chefs who may be given it.
  shortlist: List<Text>? = none,
} where visitor_id != some(kitchen_id)

pub spec fn Visit.is_at(self, key: (YearMonth, Text)) -> Bool {
  @month == key.0 and @kitchen_id == key.1
}

// The chef is its visitor, or once was.
pub spec fn Visit.was_held_by(self, chef: Text) -> Bool {
  @visitor_id == some(chef) or @former_visitors.has(chef)
}

pub spec fn Visit.remembers(self, was: Visit) -> Bool {
  every chef: Text {
    if was.was_held_by(chef) { @was_held_by(chef) }
  }
}

// The chef is excused from it, and isn't its visitor.
pub spec fn Visit.spares(self, chef: Text) -> Bool {
  @excused.has(chef) and @visitor_id != some(chef)
}

pub spec fn Visit.still_spares(self, was: Visit) -> Bool {
  every chef: Text {
    if was.spares(chef) { @spares(chef) }
  }
}

pub fn Visit.is_open_to(self, chef: Str) -> Bool {
  claim result == if @shortlist is some(chefs) { chefs.has(chef) }

  @shortlist?.has(chef) else true
}

// It has the shortlist that it had in `was`, and any new visitor is on that.
pub spec fn Visit.follows_shortlist(self, was: Visit) -> Bool {
  @shortlist == was.shortlist
    and if @visitor_id is some(chef) { was.visitor_id == some(chef) or @is_open_to(chef) }
}

// A visit that has been logged.
pub data Audit { month: YearMonth, visitor_id: Text, kitchen_id: Text }

// What decides who may visit whom. A conflict is the member who declared it, and then the other.
pub data Group { chefs: List<Text>, conflicts: Set<(Text, Text)>, audits: Set<Audit> }

// The visitor hasn't declared a conflict with the kitchen. One that the kitchen has since declared
// doesn't count, or it could throw out a bad inspection. Nor do they have to be among the group's
// chefs, since the first release gave visits to those who had joined after a draw.
pub spec fn may_go_ahead(visit: Visit, group: Group) -> Bool {
  if visit.visitor_id is some(chef) { not group.conflicts.has((chef, visit.kitchen_id)) }
}

// The visitor, if there is one, is among the group's chefs, and the kitchen hasn't declared a
// conflict with them.
pub spec fn may_be_given(visit: Visit, group: Group) -> Bool {
  if visit.visitor_id is some(chef) {
    group.chefs.has(chef) and not group.conflicts.has((visit.kitchen_id, chef))
  }
}

// Nobody is to visit someone who is to visit them, or who has done so in the same round.
pub spec fn has_no_swaps(visits: [Visit], group: Group) -> Bool {
  every visit in visits {
    if visit.visitor_id is some(chef) {
      not group.audits.has(Audit {
        month: visit.month,
        visitor_id: visit.kitchen_id,
        kitchen_id: chef,
      })
        and every other in visits {
          other.kitchen_id != chef or other.visitor_id != some(visit.kitchen_id)
        }
    }
  }
}

// One of these visits is to that kitchen, and the chef has held it.
spec fn has_held_visit_to(chef: Text, kitchen_id: Text, visits: [Visit]) -> Bool {
  any visit in visits { visit.kitchen_id == kitchen_id and visit.was_held_by(chef) }
}

// Takes away each visitor who may no longer go, and gives a visitor to each visit that has none.
pub fn settle(visits: [Visit], group: Group, due_on: Date) -> List<Visit> {
  // A panic would be a refusal that depends on the sealed visits.
  claim never panics

  claim result.size == visits.size
  claim every i, was in visits {
    result[i].month == was.month and result[i].kitchen_id == was.kitchen_id
  }

  // Nobody loses a visit to make room for someone else.
  claim every i, was in visits {
    if was.visitor_id is not none and may_go_ahead(was, group) { result[i] == was }
  }

  claim every i, was in visits { result[i].remembers(was) }
  claim every visit in result { may_go_ahead(visit, group) }
  claim every i, was in visits { result[i] == was or may_be_given(result[i], group) }
  claim if has_no_swaps(visits, group) { has_no_swaps(result, group) }

  // Nobody is newly sent to a chef who has held the visit to their own kitchen.
  claim every i, was in visits {
    if result[i].visitor_id is some(chef) and was.visitor_id != some(chef) {
      not has_held_visit_to(was.kitchen_id, chef, visits)
    }
  }

  // Nor is anyone sent who has been excused, or left off a shortlist.
  claim every i, was in visits { result[i].still_spares(was) }
  claim every i, was in visits { result[i].follows_shortlist(was) }

  // A visit waits only if there's nobody to send.
  claim every visit in result {
    if visit.visitor_id is none {
      every chef in group.chefs { not may_take(chef, visit, result, group) }
    }
  }

  var settled = visits.map(visit => without_barred_visitor(visit, group))
  while next_appointment(settled, group) is some((position, chef)) {
    invariant settled.size == visits.size
    invariant every i, was in visits {
      settled[i].month == was.month and settled[i].kitchen_id == was.kitchen_id
    }

    invariant every i, was in visits {
      if was.visitor_id is not none and may_go_ahead(was, group) { settled[i] == was }
    }

    invariant every i, was in visits { settled[i].remembers(was) and settled[i].still_spares(was) }
    invariant every i, was in visits { settled[i].follows_shortlist(was) }
    invariant every visit in settled { may_go_ahead(visit, group) }
    invariant every i, was in visits { settled[i] == was or may_be_given(settled[i], group) }
    invariant if has_no_swaps(visits, group) { has_no_swaps(settled, group) }
    invariant every i, was in visits {
      if settled[i].visitor_id is some(sent) and was.visitor_id != some(sent) {
        not has_held_visit_to(was.kitchen_id, sent, visits)
      }
    }

    edit visit = settled[position]
    visit.visitor_id = chef
    visit.due_on = due_on
  }

  settled
}

// The same visit, without its visitor.
pub fn Visit.handed_over(self, why: Handover) -> Visit {
  claim result.month == @month and result.kitchen_id == @kitchen_id and result.visitor_id is none
  claim result.remembers(self) and result.still_spares(self) and result.shortlist == @shortlist
  claim if why is :withdrew and @visitor_id is some(leaver) { result.spares(leaver) }

  var visit = Visit { ..self, visitor_id: none }
  chef = @visitor_id else return visit
  visit.handovers.push(why)
  if not @former_visitors.has(chef) { visit.former_visitors.push(chef) }
  if why is :withdrew | :overdue { visit.excused.push(chef) }
  visit
}

fn without_barred_visitor(visit: Visit, group: Group) -> Visit {
  claim result.month == visit.month and result.kitchen_id == visit.kitchen_id
  claim if may_go_ahead(visit, group) { result == visit } else { result.visitor_id is none }
  claim result.remembers(visit)
    and result.still_spares(visit)
    and result.shortlist == visit.shortlist

  chef = visit.visitor_id else return visit
  if group.conflicts.has((chef, visit.kitchen_id)) { return visit.handed_over(:visitor_declared) }
  visit
}

// The position of a waiting visit, and who should make it. The visit with the fewest candidates
// goes first, so that another can't use up its only one. It gets the chef with the fewest visits to
// make.
fn next_appointment(visits: [Visit], group: Group) -> (Size, Text)? {
  claim if result is some((at, chef)) {
    at < visits.size
      and visits[at].visitor_id is none
      and group.chefs.has(chef)
      and may_take(chef, visits[at], visits, group)
  } else {
    every visit in visits {
      visit.visitor_id is not none
        or every chef in group.chefs { not may_take(chef, visit, visits, group) }
    }
  }

  var hardest: Size? = none, candidates = List<Text>()
  for position, visit in visits {
    invariant if hardest is some(at) {
      at < visits.size
        and visits[at].visitor_id is none
        and not candidates.is_empty()
        and every chef in candidates {
          group.chefs.has(chef) and may_take(chef, visits[at], visits, group)
        }
    } else {
      every i in 0..position {
        visits[i].visitor_id is not none
          or every chef in group.chefs { not may_take(chef, visits[i], visits, group) }
      }
    }

    if visit.visitor_id is not none { continue }
    able = group.chefs.filter(chef => may_take(chef, visit, visits, group))
    if not able.is_empty() and (hardest is none or able.size < candidates.size) {
      (hardest, candidates) = (position, able)
    }
  }

  position = try hardest
  chef = try candidates.min_by(chef => (workload(chef, visits), shuffled(chef, visits[position])))
  (position, chef)
}

fn may_take(chef: Str, visit: Visit, visits: [Visit], group: Group) -> Bool {
  host = visit.kitchen_id
  chef != host
    and not visit.excused.has(chef)
    and visit.is_open_to(chef)
    and not group.conflicts.has((chef, host))
    and not group.conflicts.has((host, chef))
    and not group.audits.has(Audit { month: visit.month, visitor_id: host, kitchen_id: chef })
    and not visits.any(other => other.kitchen_id == chef and other.has_been_given_to(host))
}

// A former visitor counts too. Otherwise a kitchen's chef could be sent to its visitor the moment
// that they dropped out, and so learn that it had been drawn.
fn Visit.has_been_given_to(self, chef: Str) -> Bool {
  @visitor_id == chef or @former_visitors.has(chef)
}

fn workload(chef: Str, visits: [Visit]) -> Int { visits.count(visit => visit.visitor_id == chef) }

fn shuffled(chef: Str, visit: Visit) -> [u8; 32] {
  sha256.sha256("{visit.tiebreak} {visit.kitchen_id} {chef}")
}
