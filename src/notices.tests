import server/scenarios { Checkpoint, StoredRow, checkpoint, stored_rows, wait }
import ./account { signed_in }
import ./cast { Chef, Pair, bystander, chefs, march, pairs, run_draw, withdraw_from }
import ./conflicts
import ./main { play }
import ./people
import ./visits

fn mail_to(chef: Chef, since: Checkpoint) -> List<Text> {
  since.outgoing_calls("MAIL {chef.name}@example.com").map(mail => copy mail.body)
}

test "each new visitor gets one mail, which doesn't say where, and the kitchen gets none"
    with scenarios {
  play(() => {
    group = chefs(3)
    since = checkpoint()
    run_draw(march)
    wait(10s)
    pair = copy pairs(group)[0]
    replacement = bystander(group, pair)
    expect mail_to(pair.visitor, since).size == 1 and mail_to(replacement, since).is_empty()
    expect not mail_to(pair.visitor, since)[0].contains(pair.host.name)

    withdraw_from(pair)
    wait(10s)
    expect mail_to(pair.visitor, since).size == 1 and mail_to(replacement, since).size == 1
    expect mail_to(pair.host, since).is_empty()
  })
}

test "a member who has been disabled isn't mailed about a visit" with scenarios {
  play(() => {
    group = chefs(3)
    run_draw(march)
    pair = copy pairs(group)[0]
    replacement = bystander(group, pair)
    signed_in("admin").send(Server.people.set_disabled(replacement.id, true))
    since = checkpoint()
    withdraw_from(pair)
    wait(10s)
    expect mail_to(replacement, since).is_empty()
  })
}

test "nobody can flood a visitor with mail by switching a conflict on and off" with scenarios {
  play(() => {
    group = chefs(3)
    run_draw(march)
    wait(10s)
    (pair, since) = (copy pairs(group)[0], checkpoint())
    Pair { visitor, host, .. } = pair
    host.client.send(Server.conflicts.declare(bystander(group, pair).id, :other, ""))
    (caller, named, mails) = each((host, visitor, 0), (visitor, host, 3))
    for _ in 0..50 {
      _ = caller.client.post_call(Server.conflicts.declare(named.id, :other, ""))
      _ = caller.client.post_call(Server.conflicts.take_back(named.id))
      wait(2s)
    }

    expect mail_to(visitor, since).size == mails
  })
}

// All that a drawn kitchen and a possible visitor can do to a visit, short of logging it.
type Habit = nothing | keeps_conflict | kitchen_switches | chef_switches | chef_withdraws

fn indulge(habit: Habit, host: Chef, chef: Chef) {
  (caller, named) = if habit is :chef_switches { (chef, host) } else { (host, chef) }
  if habit is :chef_withdraws {
    _ = chef.client.post_call(Server.visits.withdraw(march, host.id))
  }

  if habit is :nothing | :chef_withdraws { return }
  _ = caller.client.post_call(Server.conflicts.declare(named.id, :other, ""))
  if habit is :keeps_conflict { return }
  _ = caller.client.post_call(Server.conflicts.take_back(named.id))
}

test "whatever members keep repeating, it soon stops sending mail and adding to a visit's record"
    with scenarios {
  set_time_limit(3m)
  habits = [Habit.all[each(0..Habit.all.size)], Habit.all[each(0..Habit.all.size)]]
  play(() => {
    group = chefs(3)
    run_draw(march)
    pair = copy pairs(group)[0]
    since = checkpoint()
    var costs = List<(Int, StoredRow)>()
    for _ in 0..8 {
      indulge(habits[0], pair.host, pair.visitor)
      indulge(habits[1], pair.host, bystander(group, pair))
      wait(10s)
      mails = group.sum(chef => Int(mail_to(chef, since).size))
      costs.push((mails, copy stored_rows("sealed.visits")[0]))
    }

    expect costs[5] == costs[7]
  })
}
