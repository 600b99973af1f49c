// Plays months of moves in a group where every chef is a coordinator, and watches where the visits
// of those who are left out of a draw go.
import json { Json }
import server/scenarios { move_clock, stored_rows }
import ./conflicts
import ./draw
import ./logbook
import ./main { play }
import ./people
import ./visits
import ./helpers/accounts { signed_in }
import ./helpers/cast { Chef, chef, march, set_disabled }

// A chef or a visit, counting round whichever there are.
type Pick = Int where 0 <= it < 7

type Move =
  | invite
  | disable(by: Pick, chef: Pick)
  | disable_visitor(by: Pick, visit: Pick)
  | enable(chef: Pick)
  | declare(by: Pick, chef: Pick)
  | take_back(by: Pick, chef: Pick)
  | withdraw(visit: Pick)
  | log(visit: Pick)

// A round that's drawn on the 28th isn't late on the 1st, and any other is.
data Month { is_drawn_on_first: Bool, moves: List<Move> }

// Only the disk shows what a disabled member holds.
data Held { month: YearMonth, kitchen_id: Text, visitor_id: Text? = none }

Held is Json

fn sealed_visits() -> List<Held> {
  stored_rows("sealed.visits").map(row => json.decode<Held>(row.value))
}

// The group as the moves have left it, and whom each left-out visitor's visit may go to.
type Watch {
  group: List<Chef> = [],
  disabled_by: Map<Text, Text> = Map(),
  drums: Map<YearMonth, List<Text>> = Map(),
  only_to: Map<(YearMonth, Text), List<Text>> = Map(),  // by round and kitchen, until the next draw
}

fn Watch.active(self) -> List<Chef> { @group.filter(it => not @disabled_by.has(it.id)) }

fn picked<T: Copy>(from: [T], pick: Pick) -> T { copy from[pick % from.size] }

fn Watch.invite(edit self) {
  if @group.size == 7 { return }
  joined = chef("Chef{@group.size}")
  signed_in("admin").send(Server.people.set_role(joined.id, :coordinator))
  @group.push(joined)
}

// This leaves enough kitchens for a draw.
fn Watch.disable(edit self, by: Pick, id: Str) {
  coordinator = picked(@active(), by)
  if coordinator.id == id or @active().count(it => it.id != id) < 3 { return }
  coordinator.client.send(Server.people.set_disabled(id, true))
  _ = @disabled_by.get_or_insert(id, coordinator.id)
}

fn Watch.make(edit self, move: Move, today: Date) {
  open = sealed_visits().filter(it => it.visitor_id is not none)
  match move {
    :invite => @invite()
    :disable(by, pick) => @disable(by, picked(@group, pick).id)
    :disable_visitor(by, pick) => if not open.is_empty() {
      @disable(by, picked(open, pick).visitor_id else never)
    }
    :enable(pick) => {
      edit member = @group[pick % @group.size]
      if @disabled_by.swap_remove(member.id) is none { return }
      set_disabled(member, false)
      member.client = signed_in(member.name)
    }
    :declare(by, pick) => _ = picked(@active(), by).client
      .post_call(Server.conflicts.declare(picked(@group, pick).id, :other, ""))
    :take_back(by, pick) => _ =
      picked(@active(), by).client.post_call(Server.conflicts.take_back(picked(@group, pick).id))
    :withdraw(pick) | :log(pick) => {
      if open.is_empty() { return }
      Held { month, kitchen_id, visitor_id } = picked(open, pick)
      visitor = copy (@active().first_where(it => visitor_id == it.id) else return)
      ending = Server.logbook.log_no_entry(month, kitchen_id, today, "Shut")
      visitor.client.send(
        if move is :log(_) { ending } else { Server.visits.withdraw(month, kitchen_id) }
      )
    }
  }
}

fn Watch.draw(edit self, month: YearMonth) {
  @only_to = Map()
  for visit in sealed_visits() {
    disabler = copy (@disabled_by.get(visit.visitor_id else continue) else continue)
    own_round = copy (@drums.get(visit.month) else never)
    @only_to[(visit.month, visit.kitchen_id)] = own_round.filter(id => id != disabler)
  }

  @drums[month] = @active().map(it => copy it.id)
  signed_in("admin").send(Server.draw.this_month(month))
  for edit member in @group {
    if not @disabled_by.has(member.id) { member.client = signed_in(member.name) }
  }
}

fn Watch.check(self) {
  for visit in sealed_visits() {
    allowed = @only_to.get((visit.month, visit.kitchen_id)) else continue
    expect allowed.has(visit.visitor_id else continue)
  }
}

test "whatever is done, a left-out visitor's visit stays within its round, away from their disabler" (
  months: List<Month>,
) with scenarios {
  set_time_limit(5m)
  play(() => {
    var watch = Watch {}, today = march.first_day()
    for _ in 0..5 { watch.invite() }
    for number, plan in months[..min(months.size, 5)] {
      month = march.plus_months(number) else never
      day = month.first_day().plus_days(if plan.is_drawn_on_first { 0 } else { 27 }) else never
      move_clock(day.start_of_day() - today.start_of_day())
      today = day
      watch.draw(month)
      watch.check()
      for move in plan.moves[..min(plan.moves.size, 8)] {
        watch.make(move, today)
        watch.check()
      }
    }
  })
}
