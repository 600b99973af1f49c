// The chefs that scenes are played with, and their draws and visits.
import codec
import time { Date, YearMonth }
import server/scenarios { TestClient, wait }
import ../../share/checklist { Grade, Question }
import ../../share/drum
import ../../share/drum { Lots }
import ../archive
import ../conflicts
import ../draw
import ../kitchens
import ../logbook { Inspection }
import ../people
import ../state { Answer, KitchenDetails, Name }
import ../visits
import ./accounts { id_of, invited, signed_in }

// A scene starts on the first of March.
pub const march = YearMonth { year: 2027, month: 3 }
pub const april = YearMonth { year: 2027, month: 4 }
pub const may = YearMonth { year: 2027, month: 5 }

pub data Chef { name: Text, id: Text, client: TestClient }

// Invites someone, who registers a kitchen. Ann's is "Ann's Kitchen", at "1 Ann Street".
pub fn chef(name: Name) -> Chef {
  (client, id) = invited(name)
  details = KitchenDetails { name: "{name}'s Kitchen", address: "1 {name} Street" }
  client.send(Server.kitchens.register(details))
  Chef { name, id, client }
}

pub fn chefs(count: Size) -> List<Chef> {
  names: List<Name> = ["Ann", "Bo", "Cy", "Di", "Ed", "Flo", "Gus", "Hal", "Ivy"]
  names[..count].map(name => chef(name))
}

// Signs in chefs who have already registered, as under an earlier release.
pub fn chefs_named(names: [Text]) -> List<Chef> {
  admin = signed_in("admin")
  names.map(name => Chef { name, id: id_of(admin, name), client: signed_in(name) })
}

pub fn signed_in_again(group: [Chef]) -> List<Chef> {
  group.map(member => Chef { ..member, client: signed_in(member.name) })
}

// A session lasts only 30 days, so this also signs everyone in again.
pub fn days_later(days: Int, group: [Chef]) -> List<Chef> {
  wait(24h * days)
  signed_in_again(group)
}

// The first coordinator does it.
pub fn set_disabled(member: Chef, is_disabled: Bool) {
  signed_in("admin").send(Server.people.set_disabled(member.id, is_disabled))
}

pub fn run_draw(month: YearMonth) { signed_in("admin").send(Server.draw.this_month(month)) }

// Draws a round whose seed pulls these kitchens. Each kitchen in `group` has to hold one lot,
// unless `lots` says what they hold.
pub fn rig_draw(month: YearMonth, group: [Chef], names: [Str], lots: List<Lots>? = none) {
  held = lots else group.map(_ => Lots(1))
  for attempt in 0..10_000 {
    seed = attempt.zero_pad(16)
    pulls = drum.draw(codec.hex(seed), held)
    if not pulls.all(pull => names.has(group[pull.position].name)) { continue }

    // The server takes random bytes for the request, the seed and the tiebreak.
    admin = signed_in("admin")
    press = admin.new_call(Server.draw.this_month(month))
    for _ in 0..3 { Random.bytes.answer_next(concat([seed])) }
    expect press.send().status() == 200
    expect admin.send(Server.archive.record(month)).summary.seal == drum.seal(codec.hex(seed), held)
    return
  }

  panic("no seed pulls those kitchens")
}

// The same, where each of `visits` names a visitor and then their host. Conflicts leave the pairing
// no other choice, and are taken back after the draw.
pub fn rig_visits(month: YearMonth, group: [Chef], visits: [(Str, Str)], lots: List<Lots>? = none) {
  hosts = visits.map(visit => visit.1)
  var declared = List<(Chef, Text)>()
  for host in group.filter(it => hosts.has(it.name)) {
    for other in group.filter(it => it.id != host.id) {
      if visits.has((other.name, host.name)) or visits.has((host.name, other.name)) { continue }
      host.client.send(Server.conflicts.declare(other.id, :other, ""))
      declared.push((host, other.id))
    }
  }

  rig_draw(month, group, hosts, lots)
  for (host, other_id) in declared { host.client.send(Server.conflicts.take_back(other_id)) }
  expect visits_in(month, group) == visits.map(visit => "{visit.0} to {visit.1}")
}

pub data Pair { month: YearMonth, visitor: Chef, host: Chef }

// Everyone's assignments, which only a test can put together. They're in the order of their hosts.
pub fn pairs(group: [Chef]) -> List<Pair> {
  var found = List<Pair>()
  for visitor in group {
    for assignment in visitor.client.send(Server.visits.mine()) {
      host = group.first_where(it => it.id == assignment.kitchen_id) else panic("not in the group")
      found.push(Pair { month: assignment.month, visitor, host })
    }
  }

  found.sorted_by(pair => (pair.host.name[..], pair.month.month))
}

// A round's assignments, each as "Ann to Bo".
pub fn visits_in(month: YearMonth, group: [Chef]) -> List<Text> {
  pairs(group).filter(it => it.month == month).map(it => "{it.visitor.name} to {it.host.name}")
}

pub fn withdraw_from(pair: Pair) {
  pair.visitor.client.send(Server.visits.withdraw(pair.month, pair.host.id))
}

// The one of three chefs who is neither visiting nor visited.
pub fn bystander(group: [Chef], pair: Pair) -> Chef {
  copy (group.first_where(it => it.id != pair.host.id and it.id != pair.visitor.id) else never)
}

pub fn day(text: Str) -> Date { Date.parse(text) else panic("not a date") }

// An inspection on the first of March, which has these findings and passes the rest.
pub fn inspection(found: [(Question, Grade)]) -> Inspection {
  answers = Question.all.map(question => match found.first_where(it => it.0 == question) {
    some((_, grade)) => Answer { question, grade, note: "Fault in {question.name}" }
    none => Answer { question, grade: :pass }
  })

  Inspection { visited_on: day("2027-03-01"), answers }
}

// The visitor inspects the kitchen on the first day of the round's month, and logs that.
pub fn inspect(pair: Pair, found: [(Question, Grade)]) {
  dated = Inspection { ..inspection(found), visited_on: pair.month.first_day() }
  pair.visitor.client.send(Server.logbook.log_inspection(pair.month, pair.host.id, dated))
}
