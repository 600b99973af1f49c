import tasks
import server/scenarios { anonymous, kill, start, stored_rows, wait }
import ./archive
import ./main { play, play_in }
import ./conflicts
import ./helpers/accounts { invited, signed_in }
import ./helpers/cast { april, chef, chefs, days_later, inspect, march, pairs, run_draw }

with scenarios

const already_drawn = "That round has already been drawn, and the first draw stands."

test "one kitchen in three is drawn, and each gets a visitor from another" {
  play(() => {
    group = chefs(7)
    run_draw(march)
    sent = pairs(group)
    expect sent.size == 3 and Set.of(sent.map(pair => copy pair.host.id)).size == 3
    expect sent.all(pair => pair.visitor.id != pair.host.id)
  })
}

test "pressing again changes nothing, even after a restart" {
  play(() => {
    group = chefs(6)
    run_draw(march)
    first = pairs(group)
    expect run_draw(march) fails e and e.message == already_drawn
    kill()
    start([])
    expect run_draw(march) fails e and e.message == already_drawn
    expect pairs(group) == first
  })
}

test "of several presses at once, by two coordinators, one draws the round" {
  play(() => {
    group = chefs(4)
    coordinators = [signed_in("admin"), invited("Ruth", :coordinator).0]
    simulate(only: [], () => {
      replies =
        tasks.map_index(4, i => coordinators[i % 2].post_call(Server.draw.this_month(march)))
      expect replies.count(reply => reply.status() == 200) == 1
    })

    expect pairs(group).size == 2
  })
}

test "a round is drawn once and whole, even if the server crashes or its disk fails" {
  play(() => {
    group = chefs(4)
    same_call = signed_in("admin").with_header("idempotency-key", "first-press")
    _ = simulate(() => same_call.post_call(Server.draw.this_month(march)))
    same_call.send(Server.draw.this_month(march))
    expect stored_rows("rounds").size == 1 and pairs(group).size == 2
  })
}

test "only a coordinator draws, only this month's round, and only with three kitchens" {
  play(() => {
    ann = copy chefs(2)[0]
    expect run_draw(march) fails e and e.message == "A draw needs at least 3 kitchens."
    _ = chef("Cy")
    expect ann.client.send(Server.draw.this_month(march)) fails e and e.kind is :forbidden
    expect anonymous().send(Server.draw.this_month(march)) fails e and e.kind is :signed_out
    expect run_draw(each(april, YearMonth { year: 2027, month: 2 })) fails e
      and e.message == "A round can only be drawn in its own month."
    run_draw(march)
  })
}

test "a conflict keeps both of its members from visiting the other" {
  play(() => {
    // Only Di has no conflicts, so Di makes every visit to the others.
    group = chefs(4)
    for (from, to) in [(0, 1), (2, 0), (1, 2)] {
      group[from].client.send(Server.conflicts.declare(group[to].id, :other, ""))
    }

    run_draw(march)
    expect pairs(group).size == 2
    expect pairs(group).all(pair => pair.visitor.name == "Di" or pair.host.name == "Di")
  })
}

test "a month ends at the group's own midnight" {
  play_in("JST-9", () => {
    // This is 16:00 on March 31 in UTC, and 1:00 on April 1 in Japan.
    group = days_later(30, chefs(3))
    wait(7h)
    expect run_draw(march) fails e and e.message == "A round can only be drawn in its own month."
    run_draw(april)
    inspect(pairs(group)[0], [])
  })
}

test "each round gets a seed of its own" {
  play(() => {
    var group = chefs(3), seeds = Set<Text>()
    for month in [march, april] {
      run_draw(month)
      inspect(pairs(group)[0], [])
      opened = group[0].client.send(Server.archive.record(month)).opened else never
      expect opened.seed.size == 32
      seeds.add(opened.seed)
      group = days_later(31, group)
    }

    expect seeds.size == 2
  })
}
