import server/scenarios { Checkpoint, checkpoint, wait }
import ./account { signed_in }
import ./cast { Chef, bystander, chefs, march, pairs, run_draw, withdraw_from }
import ./conflicts
import ./main { play }
import ./people

fn mail_to(chef: Chef, since: Checkpoint) -> List<Text> {
  since.outgoing_calls("MAIL {chef.name}@example.com").map(mail => copy mail.body)
}

test "each new visitor gets one mail, which doesn't say where, and the kitchen gets none"
    with scenarios {
  play(() => {
    group = chefs(3)
    since = checkpoint()
    run_draw(march)
    wait(10s)
    pair = copy pairs(group)[0]
    replacement = bystander(group, pair)
    expect mail_to(pair.visitor, since).size == 1 and mail_to(replacement, since).is_empty()
    expect not mail_to(pair.visitor, since)[0].contains(pair.host.name)

    withdraw_from(pair)
    wait(10s)
    expect mail_to(pair.visitor, since).size == 1 and mail_to(replacement, since).size == 1
    expect mail_to(pair.host, since).is_empty()
  })
}

test "a member who has been disabled isn't mailed about a visit" with scenarios {
  play(() => {
    group = chefs(3)
    run_draw(march)
    pair = copy pairs(group)[0]
    replacement = bystander(group, pair)
    signed_in("admin").send(Server.people.set_disabled(replacement.id, true))
    since = checkpoint()
    withdraw_from(pair)
    wait(10s)
    expect mail_to(replacement, since).is_empty()
  })
}

test "a kitchen can't flood its visitor with mail by switching a conflict on and off"
    with scenarios {
  play(() => {
    group = chefs(3)
    run_draw(march)
    wait(10s)
    (pair, since) = (copy pairs(group)[0], checkpoint())
    kitchen = pair.host.client
    kitchen.send(Server.conflicts.declare(bystander(group, pair).id, :other, ""))
    for _ in 0..50 {
      _ = kitchen.post_call(Server.conflicts.declare(pair.visitor.id, :other, ""))
      _ = kitchen.post_call(Server.conflicts.take_back(pair.visitor.id))
      wait(2s)
    }

    expect mail_to(pair.visitor, since).size == 3
  })
}
