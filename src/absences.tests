// Which kitchens a round names as left out.
import test_tabs { css }
import time { YearMonth }
import server/scenarios { kill, move_clock, start, wait }
import ./main { play }
import ./state { Entry, Leaving, Round }
import ./archive
import ./helpers/accounts { signed_in }
import ./helpers/cast {
  Chef, april, chef, chefs, day, days_later, inspect, march, may, pairs, run_draw, set_disabled,
}
import ./helpers/earlier_releases { play_before_absences }
import ./helpers/rows { kitchen, round }

with scenarios

const june = YearMonth { year: 2027, month: 6 }
const july = YearMonth { year: 2027, month: 7 }

// All that a round's page tells Ann of who came in and who was left out.
fn changes_shown(month: YearMonth) -> List<Text> {
  tab = signed_in("Ann").open_tab("/rounds/{month}", browser: "{Clock.now()}")
  shown = tab.texts(css(":is(#came-in, #left-out) :is(h2, li), main > p.muted"))
  expect tab.count(css(".stamp")) == 1
  tab.close()
  shown
}

test "a kitchen that's disabled just for each draw is named by each, sealed or finished"
    with test_tabs {
  set_time_limit(2m)
  play(() => {
    var group = chefs(4)
    for (month, days, heading) in [
      (march, 31, "Left out"),
      (april, 30, "Left out since March 2027"),
    ] {
      set_disabled(group[3], true)
      run_draw(month)
      set_disabled(group[3], false)
      expect changes_shown(month) == [heading, "Di's Kitchen"]
      inspect(pairs(group[..3])[0], [])
      expect changes_shown(month) == [heading, "Di's Kitchen"]
      group = days_later(days, group)
    }

    run_draw(may)
    expect changes_shown(may) == ["Came in since April 2027", "Di's Kitchen"]
  })
}

test "a kitchen that leaves is named once, and again if it's back for even an hour" with test_tabs {
  play(() => {
    [_, _, cy, di] = chefs(4) else never
    run_draw(march)
    for (days, member, is_disabled) in [(9, di, true), (1, cy, true), (1, cy, false)] {
      wait(24h * days)
      set_disabled(member, is_disabled)
    }

    wait(24h * 20)
    run_draw(april)
    expect changes_shown(april) == ["Left out since March 2027", "Di's Kitchen"]
    wait(24h * 30)
    run_draw(may)
    expect changes_shown(may) == ["No kitchen came in or was left out since April 2027."]

    wait(24h * 9)
    set_disabled(di, false)
    wait(1h)
    set_disabled(di, true)
    kill()
    start([])
    expect changes_shown(may) == ["No kitchen came in or was left out since April 2027."]
    wait(24h * 22)
    run_draw(june)
    expect changes_shown(june) == ["Left out since May 2027", "Di's Kitchen"]
    wait(24h * 30)
    run_draw(july)
    expect changes_shown(july) == ["No kitchen came in or was left out since June 2027."]
  })
}

test "a kitchen that joins and is disabled between two draws is named by the second"
    with test_tabs {
  play(() => {
    _ = chefs(3)
    run_draw(march)
    wait(24h * 4)
    ed = chef("Ed")
    wait(24h)
    set_disabled(ed, true)
    expect changes_shown(march).is_empty()
    wait(24h * 26)
    run_draw(april)
    expect changes_shown(april) == ["Left out since March 2027", "Ed's Kitchen"]
    wait(24h * 30)
    run_draw(may)
    expect changes_shown(may) == ["No kitchen came in or was left out since April 2027."]
  })
}

test "an earlier release's rounds read as they did, and the next names who left under it"
    with test_tabs {
  play_before_absences(() => {
    expect changes_shown(march).is_empty()
    expect changes_shown(april) == ["Left out since March 2027", "Ed's Kitchen"]
    wait(24h * 26)
    run_draw(may)
    expect changes_shown(may) == [
      "Came in since April 2027",
      "Di's Kitchen",
      "Left out since April 2027",
      "Flo's Kitchen",
      "Gus's Kitchen",
    ]

    wait(24h * 31)
    run_draw(june)
    expect changes_shown(june) == ["No kitchen came in or was left out since May 2027."]
  })
}

test "a kitchen that left under an earlier release is named once, if it's known to have been there" {
  var db = State {}
  for (id, joined_on) in [("ann", "2027-02-28"), ("bo", "2027-02-28"), ("cy", "2027-03-01")] {
    db.kitchens.insert(id, Kitchen {
      ..kitchen("Kitchen"),
      joined_on: day(joined_on),
      leaving: Leaving { disabled_by: none, rounds_drawn: none },
    })
  }

  expect left_out(db) == ["ann", "bo", "cy"]

  // Cy joined on the day of this draw, and so perhaps after it.
  entries = [Entry { kitchen_id: "bo", lots: 1, conflict_count: 0 }]
  db.rounds.put(march, Round { ..round(""), entries })
  expect left_out(db) == ["bo", "cy"]
  db.rounds.put(march, Round { ..round(""), left_out: ["ann", "bo", "cy"] })
  expect left_out(db).is_empty()
}

// A kitchen, counting round whichever have joined.
type Pick = Int where 0 <= it < 3

type Move = join | disable(Pick) | enable(Pick) | restart

// Ann, Bo and Cy always stay, so that there can be a draw.
type Roll { others: List<Chef> = [], present: Set<Text> = Set(), seen: Set<Text> = Set() }

fn Roll.make(edit self, move: Move) {
  match move {
    :join => if @others.size < 3 {
      @others.push(chef("Chef{@others.size}"))
      @arrive(copy @others[@others.size - 1].name)
    }
    :disable(pick) | :enable(pick) => {
      if @others.is_empty() { return }
      member = copy @others[pick % @others.size]
      set_disabled(member, move is :disable(_))
      if move is :disable(_) { _ = @present.swap_remove(member.name) } else { @arrive(member.name) }
    }
    :restart => {
      kill()
      start([])
    }
  }
}

fn Roll.arrive(edit self, name: Str) {
  @present.add(name)
  @seen.add(name)
}

// Returns the kitchens that have been in the group since the last draw, and aren't in it now.
fn Roll.draw(edit self, month: YearMonth) -> List<Text> {
  run_draw(month)
  absent = @others.filter(it => @seen.has(it.name) and not @present.has(it.name))
  @seen = copy @present
  absent.map(it => "{it.name}'s Kitchen")
}

test "whoever comes and goes, a round names just those that it missed, and never changes its list" (
  months: List<List<Move>>,
) {
  set_time_limit(5m)
  play(() => {
    _ = chefs(3)
    var roll = Roll {}, lists = List<(YearMonth, List<Text>)>()
    roll.make(:join)
    for number, moves in months[..min(months.size, 4)] {
      for move in moves[..min(moves.size, 6)] { roll.make(move) }
      month = march.plus_months(number) else never
      lists.push((month, roll.draw(month)))
      move_clock(24h * 31)
    }

    ann = signed_in("Ann")
    for (month, absent) in lists {
      expect ann.send(Server.archive.record(month)).changes.left_out == absent
    }
  })
}
