import server/scenarios {
  Checkpoint, StoredRow, checkpoint, kill, power_loss, send_sigterm, set_peer, start, stored_rows,
  wait,
}
import ../share/drum { Lots }
import ./conflicts
import ./odds
import ./findings { FindingId }
import ./logbook { Inspection }
import ./main { play }
import ./people
import ./visits
import ./helpers/accounts { id_of, signed_in }
import ./helpers/cast {
  Chef, Pair, april, bystander, chefs, chefs_named, day, days_later, inspection, march, may, pairs,
  rig_draw, rig_visits, run_draw, set_disabled, visits_in, withdraw_from,
}
import ./helpers/earlier_releases { play_before_absences, play_before_one_queue }
import ./helpers/postbag { Postbag }
import ./helpers/story { Story }

fn mail_to(chef: Chef, since: Checkpoint) -> List<Text> {
  since.outgoing_calls("MAIL {chef.name}@example.com").map(mail => copy mail.body)
}

test "each new visitor gets one mail, which doesn't say where, and the kitchen gets none"
    with scenarios {
  play(() => {
    group = chefs(3)
    since = checkpoint()
    run_draw(march)
    wait(10s)
    pair = copy pairs(group)[0]
    replacement = bystander(group, pair)
    expect mail_to(pair.visitor, since).size == 1 and mail_to(replacement, since).is_empty()
    expect not mail_to(pair.visitor, since)[0].contains(pair.host.name)

    withdraw_from(pair)
    wait(10s)
    expect mail_to(pair.visitor, since).size == 1 and mail_to(replacement, since).size == 1
    expect mail_to(pair.host, since).is_empty()
  })
}

test "a member who has been disabled isn't mailed about a visit" with scenarios {
  play(() => {
    group = chefs(3)
    run_draw(march)
    pair = copy pairs(group)[0]
    replacement = bystander(group, pair)
    set_disabled(replacement, true)
    since = checkpoint()
    withdraw_from(pair)
    wait(10s)
    expect mail_to(replacement, since).is_empty()
  })
}

test "nobody can flood a visitor with mail by switching a conflict on and off" with scenarios {
  play(() => {
    group = chefs(3)
    run_draw(march)
    wait(10s)
    (pair, since) = (copy pairs(group)[0], checkpoint())
    Pair { visitor, host, .. } = pair
    host.client.send(Server.conflicts.declare(bystander(group, pair).id, :other, ""))
    (caller, named, mails) = each((host, visitor, 0), (visitor, host, 3))
    for _ in 0..50 {
      _ = caller.client.post_call(Server.conflicts.declare(named.id, :other, ""))
      _ = caller.client.post_call(Server.conflicts.take_back(named.id))
      wait(2s)
    }

    expect mail_to(visitor, since).size == mails
  })
}

// All that a drawn kitchen and a possible visitor can do to a visit, short of logging it.
type Habit = nothing | keeps_conflict | kitchen_switches | chef_switches | chef_withdraws

fn indulge(habit: Habit, host: Chef, chef: Chef) {
  (caller, named) = if habit is :chef_switches { (chef, host) } else { (host, chef) }
  if habit is :chef_withdraws {
    _ = chef.client.post_call(Server.visits.withdraw(march, host.id))
  }

  if habit is :nothing | :chef_withdraws { return }
  _ = caller.client.post_call(Server.conflicts.declare(named.id, :other, ""))
  if habit is :keeps_conflict { return }
  _ = caller.client.post_call(Server.conflicts.take_back(named.id))
}

test "whatever members keep repeating, it soon stops sending mail and adding to a visit's record"
    with scenarios {
  set_time_limit(3m)
  habits = [Habit.all[each(0..Habit.all.size)], Habit.all[each(0..Habit.all.size)]]
  play(() => {
    group = chefs(3)
    run_draw(march)
    pair = copy pairs(group)[0]
    since = checkpoint()
    var costs = List<(Int, StoredRow)>()
    for _ in 0..8 {
      indulge(habits[0], pair.host, pair.visitor)
      indulge(habits[1], pair.host, bystander(group, pair))
      wait(10s)
      mails = group.sum(chef => Int(mail_to(chef, since).size))
      costs.push((mails, copy stored_rows("sealed.visits")[0]))
    }

    expect costs[5] == costs[7]
  })
}

// ## Reports and findings

fn on_the_tenth() -> Story {
  var story = Story()
  story.go_to("2027-03-10")
  story
}

test "a logged visit mails its kitchen, and the coordinators if it has a critical finding"
    with scenarios {
  play(() => {
    story = on_the_tenth()
    var post = Postbag()
    outcome = each("critical", "major", "shut")
    match outcome {
      "critical" => story.log_march([(:cooking, :minor), (:dates, :critical), (:pests, :critical)])
      "major" => story.log_march([(:dates, :major)])
      else =>
        story.ann.client.send(Server.logbook.log_no_entry(march, story.bo.id, story.today, "Shut"))
    }

    expect post.empty()
      == if outcome == "critical" {
        ["Bo: visit_logged", "admin: critical_logged"]
      } else {
        ["Bo: visit_logged"]
      }
  })
}

test "a reported fix mails those who may review it, and one that's sent back mails the kitchen"
    with scenarios {
  play(() => {
    story = Story.with_three_findings()
    var post = Postbag()
    story.report_fix(:cooking)
    expect post.empty() == ["Ann: fix_reported", "admin: fix_reported"]
    story.send_back(:cooking)
    expect post.empty() == ["Bo: fix_sent_back"]

    // Ann is now both the finder and a coordinator, and Bo is a coordinator who may not review.
    for chef in story.group() {
      story.coordinator.send(Server.people.set_role(chef.id, :coordinator))
    }

    story.bo.client.send(Server.conflicts.declare(story.cy.id, :other, ""))
    story.coordinator.send(Server.conflicts.declare(story.bo.id, :other, ""))
    story.report_fix(:cooking)
    expect post.empty() == ["Ann: fix_reported"]
    story.sign_off(:cooking)
    expect story.report_fix(:cooking) fails _
    expect post.empty().is_empty()
  })
}

test "a kitchen that's also a coordinator gets one mail for its log" with scenarios {
  play(() => {
    story = on_the_tenth()
    story.coordinator.send(Server.people.set_role(story.bo.id, :coordinator))
    var post = Postbag()
    story.log_march([(:pests, :critical)])
    expect post.empty() == ["Bo: critical_logged visit_logged", "admin: critical_logged"]
  })
}

test "a log that also gives the kitchen's chef a visit sends them one mail" with scenarios {
  play(() => {
    var group = days_later(19, chefs(3))
    rig_visits(march, group, [("Ann", "Bo")])
    group[0].client.send(Server.conflicts.declare(group[2].id, :other, ""))
    group = days_later(12, group)
    rig_draw(april, group, ["Ann"])
    var post = Postbag()
    group[0].client.send(Server.logbook.log_no_entry(march, group[1].id, day("2027-04-01"), "Shut"))
    expect post.empty() == ["Bo: visit_logged visit_given"]
  })
}

test "a mark that sends a fix back is in the kitchen's one mail for the log" with scenarios {
  play(() => {
    var story = Story.before_the_recheck()
    story.report_fix(:cooking)
    story.go_to("2027-04-02")
    var post = Postbag()
    story.log_april("2027-04-02", [(:cooking, :still_there), (:pests, :put_right)])
    expect post.empty() == ["Bo: visit_logged fix_sent_back"]
  })
}

test "nobody who can't sign in is mailed, even if they could when the mail was queued"
    with scenarios {
  play(() => {
    story = on_the_tenth()
    admin = story.coordinator
    admin.send(Server.people.invite("Ruth", "Ruth@example.com"))
    for id in [id_of(admin, "Ruth"), copy story.cy.id] {
      admin.send(Server.people.set_role(id, :coordinator))
    }

    set_disabled(story.cy, true)
    wait(10s)
    set_peer("smtp", :down)
    story.log_march([(:pests, :critical)])
    story.report_fix(:pests)
    set_disabled(story.bo, true)
    var post = Postbag()
    set_peer("smtp", :ok)
    wait(15m)
    expect post.empty().sorted()
      == ["Ann: fix_reported", "admin: critical_logged", "admin: fix_reported"]
  })
}

test "mail that's waiting outlasts a restart and a long outage of the relay" with scenarios {
  play(() => {
    story = on_the_tenth()
    set_peer("smtp", :down)
    story.log_march([(:cooking, :minor)])
    var post = Postbag()
    kill()
    wait(24h * 4)
    start([])
    wait(1h)
    set_peer("smtp", :ok)
    wait(15m)
    expect post.empty() == ["Bo: visit_logged"]
  })
}

// ## Outages

test "a visitor gets their one mail when the relay is back, after four days or ten" with scenarios {
  play(() => {
    group = chefs(3)
    var post = Postbag()
    set_peer("smtp", :down)
    rig_visits(march, group, [("Ann", "Bo")])
    wait(96h)
    if each(false, true) {
      kill()
      start([])
      wait(144h)
    }

    expect post.empty().is_empty()
    set_peer("smtp", :ok)
    wait(15m)
    expect post.empty() == ["Ann: visit_given"]
    wait(24h)
    expect post.empty().is_empty()
  })
}

// The relay goes down on 21 March, and only then is March drawn, which sends Ann to Bo.
fn drawn_in_an_outage() -> List<Chef> {
  group = days_later(20, chefs(3))
  set_peer("smtp", :down)
  rig_visits(march, group, [("Ann", "Bo")])
  group
}

fn mail_after_the_outage() -> List<Text> {
  var post = Postbag()
  set_peer("smtp", :ok)
  wait(1h)
  post.empty().sorted()
}

test "a visitor's waiting mail also stands for the visit that the next draw gives them"
    with scenarios {
  play(() => {
    group = days_later(11, drawn_in_an_outage())
    rig_visits(april, group, [("Ann", "Cy")])
    expect visits_in(march, group) == ["Ann to Bo"]
    expect mail_after_the_outage() == ["Ann: visit_given"]
  })
}

test "a visitor's waiting mail joins a later one, and then stands for no more visits"
    with scenarios {
  play(() => {
    group = drawn_in_an_outage()
    [ann, bo, _] = group else never
    sheet = Inspection { ..inspection([(:cooking, :minor)]), visited_on: day("2027-03-21") }
    ann.client.send(Server.logbook.log_inspection(march, bo.id, sheet))
    finding = FindingId { month: march, kitchen_id: bo.id, question: :cooking }
    bo.client.send(Server.findings.report_fix(finding, "Done"))
    rig_visits(april, days_later(11, group), [("Ann", "Cy")], lots: [1, 2, 1])
    expect mail_after_the_outage() == [
      "Ann: fix_reported visit_given",
      "Ann: visit_given",
      "Bo: visit_logged",
      "admin: fix_reported",
    ]
  })
}

test "a visitor who is disabled for an hour of an outage still gets their mail" with scenarios {
  play(() => {
    group = chefs(3)
    var post = Postbag()
    set_peer("smtp", :down)
    rig_visits(march, group, [("Ann", "Bo")])
    set_disabled(group[0], true)
    wait(1h)
    set_disabled(group[0], false)
    set_peer("smtp", :ok)
    wait(15m)
    expect post.empty() == ["Ann: visit_given"]
  })
}

test "what happens while a member is disabled isn't mailed, even once they're enabled"
    with scenarios {
  play(() => {
    story = on_the_tenth()
    is_logged = each(false, true)
    absent = if is_logged { copy story.bo } else { copy story.cy }
    pair = copy pairs(story.group())[0]
    set_disabled(absent, true)
    var post = Postbag()
    if is_logged { story.log_march([]) } else { withdraw_from(pair) }
    wait(1h)
    set_disabled(absent, false)
    wait(1h)
    expect post.empty().is_empty()
  })
}

test "a visitor's mail that an earlier release gave up is sent after the upgrade, once"
    with scenarios {
  play_before_absences(() => {
    // Flo's mail was given up too, but it waits, since she's disabled.
    var post = Postbag.since_the_start()
    expect post.empty() == ["Ann: visit_given"]
    kill()
    start([])
    wait(1h)
    expect post.empty().is_empty()
  })
}

test "mail that's waiting in either of an earlier release's queues is sent, once" with scenarios {
  play_before_one_queue(() => {
    var post = Postbag.since_the_start()
    expect post.empty() == ["Cy: visit_given"]
    admin = signed_in("admin")
    admin.send(Server.people.set_disabled(id_of(admin, "Ann"), false))
    kill()
    start([])
    wait(1h)
    expect post.empty() == ["Ann: visit_logged visit_given"]
  })
}

test "an earlier release's waiting mail also stands for a visit that this one gives"
    with scenarios {
  play_before_absences(() => {
    // Flo's mail has waited since she was disabled. May's draw gives her two more visits.
    set_peer("smtp", :down)
    admin = signed_in("admin")
    admin.send(Server.people.set_disabled(id_of(admin, "Flo"), false))
    group = days_later(26, chefs_named(["Ann", "Bo", "Cy", "Di", "Flo"]))
    lots = group.map(it => Lots((it.client.send(Server.odds.mine()) else never).next.lots))
    rig_visits(may, group, [("Flo", "Cy"), ("Flo", "Di")], lots: lots)
    since = checkpoint()
    set_peer("smtp", :ok)
    wait(1h)
    expect mail_to(group[4], since).size == 1
  })
}

test "a restart tries a visitor's waiting mail at once" with scenarios {
  play(() => {
    _ = drawn_in_an_outage()
    wait(1h)
    var post = Postbag()
    kill()
    set_peer("smtp", :ok)
    start([])
    expect post.empty() == ["Ann: visit_given"]
  })
}

type Event = draw | withdrawal | critical_log | fix | sending_back
type Trouble = down | hangs_up | silent | refuses_for_now
type Upset = kill | power_loss | shutdown | chefs_disabled
type Days = Int where 4 <= it <= 400

// Breaks the relay just before `event`, and returns the mail that's owed some days later.
fn mail_owed_for(event: Event, break_relay: fn()) -> List<Text> {
  if event is :draw {
    group = chefs(3)
    break_relay()
    rig_visits(march, group, [("Ann", "Bo")])
    return ["Ann: visit_given"]
  }

  var story = on_the_tenth()
  if event is :fix | :sending_back { story.log_march([(:dates, :major)]) }
  if event is :sending_back {
    story.report_fix(:dates)
    story.go_to("2027-03-25")
  }

  break_relay()
  match event {
    :draw | :withdrawal => {
      withdraw_from(pairs(story.group())[0])
      ["Cy: visit_given"]
    }
    :critical_log => {
      story.log_march([(:pests, :critical)])
      ["Bo: own_overdue", "Bo: visit_logged", "admin: critical_logged", "admin: overdue"]
    }
    :fix => {
      story.report_fix(:dates)
      ["Ann: fix_reported", "admin: fix_reported"]
    }
    :sending_back => {
      story.send_back(:dates)
      ["Bo: own_overdue fix_sent_back", "admin: overdue"]
    }
  }
}

test "every kind of mail arrives once, after any outage of the relay and whatever happens in it" (
  event: Event,
  trouble: Trouble,
  days: Days,
  upsets: List<Upset>,
) with scenarios {
  set_time_limit(5m)
  play(() => {
    owed = mail_owed_for(event, () => {
      wait(10s)
      set_peer("smtp", match trouble {
        :down => :down
        :hangs_up => :drop
        :silent => :stall
        :refuses_for_now => :status(451)
      })
    })

    wait(24h * days)
    for upset in upsets[..min(upsets.size, 2)] {
      match upset {
        :kill => kill()
        :power_loss => power_loss()
        :shutdown => send_sigterm()
        :chefs_disabled => {
          group = chefs_named(["Ann", "Bo", "Cy"])
          for member in group { set_disabled(member, true) }
          wait(1h)
          for member in group { set_disabled(member, false) }
        }
      }

      wait(1h)
      if upset is not :chefs_disabled { start([]) }
      wait(96h)
    }

    var post = Postbag()
    set_peer("smtp", :ok)
    wait(1h)
    expect post.empty().sorted() == owed
  })
}
