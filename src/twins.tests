// Plays the same months on two servers. One draws Ann's kitchen, the other draws Gus's in its
// place, and Ann mustn't be able to tell which she's on. secrecy.stet proves that of each export.
// These also cover headers, mail, the route that waits for changes, any route that's added later,
// and what Ann's own calls do to her assignments.
import test_tabs
import server/scenarios { checkpoint, move_clock, wait }
import ./conflicts
import ./main { play }
import ./logbook
import ./odds
import ./people
import ./rounds
import ./visits
import ./helpers/accounts { signed_in }
import ./helpers/cast {
  Chef, Pair, april, chef, chefs, inspect, march, pairs, rig_draw, rig_visits, signed_in_again,
  withdraw_from,
}
import ./helpers/snooping { call_everything, in_full, without_randomness }
import ./helpers/story { Story }

with scenarios

// In each of these Ann has a visit to make, to Bo, apart from the first.
type Stage = with_no_visit | just_drawn | half_logged | still_open_a_month_on | drawn_a_month_on

// Every other two have a conflict, so that Ann's own visits don't depend on the tiebreak.
const may_meet: [Str] = ["Ann Bo", "Cy Di", "Ann Ed", "Ann Flo", "Ed Gus", "Flo Gus"]

fn reach(stage: Stage, secret: Str, is_coordinator: Bool) -> List<Chef> {
  var group = chefs(7)
  for i, one in group {
    for other in group[..i] {
      if may_meet.has("{other.name} {one.name}") { continue }
      one.client.send(Server.conflicts.declare(other.id, :other, ""))
    }
  }

  if is_coordinator {
    signed_in("admin").send(Server.people.set_role(group[0].id, :coordinator))
  }

  group = signed_in_again(group)
  rig_draw(march, group, match stage {
    :with_no_visit => ["Cy", "Di", secret]
    :drawn_a_month_on => ["Bo", "Cy", "Di"]
    else => ["Bo", "Cy", secret]
  })

  if stage is :with_no_visit | :just_drawn { return group }
  inspect(visit_to("Cy", group), [])
  if stage is :half_logged { return group }

  move_clock(24h * 31)
  group = signed_in_again(group)
  rig_draw(april, group, ["Bo", "Cy", if stage is :drawn_a_month_on { secret } else { "Di" }])
  group
}

fn visit_to(name: Str, group: [Chef]) -> Pair {
  copy (pairs(group).first_where(it => it.host.name == name) else panic("nobody is to go there"))
}

// Has Ann snoop on both servers, and expects her to hear the same. It returns what she heard.
fn heard_alike(stage: Stage, is_coordinator: Bool, withdraws: Bool) -> List<Text> {
  var heard = List<List<Text>>()
  for secret in ["Ann", "Gus"] {
    play(() => {
      since = checkpoint()
      group = reach(stage, secret, is_coordinator)
      hosts = pairs(group).map(it => copy it.host.name)
      expect hosts.has("Ann") == (secret == "Ann")
      expect pairs(group).any(it => it.visitor.name == "Ann") == (stage is not :with_no_visit)

      var texts = snoop(group, withdraws)
      wait(10s)
      texts.push("{since.outgoing_calls("MAIL Ann@example.com").size} mails")
      heard.push(without_randomness(texts))
    })
  }

  expect heard[0].size == heard[1].size
  for i, text in heard[0] { expect text == heard[1][i] }
  heard.remove(0)
}

// ## Asking

// The first of the group asks. Withdrawing would end their visit, so `snoop` leaves that till last.
fn look_around(group: [Chef]) -> List<Text> {
  asked_about = group.filter(it => it.name is "Ann" | "Bo" | "Cy" | "Gus")
  call_everything(group[0], asked_about, except: "/_calls/visits/withdraw")
}

// Ann declares every conflict and takes each back, and then logs or drops each of her visits.
fn snoop(group: [Chef], withdraws: Bool) -> List<Text> {
  ann = group[0].client
  var heard = look_around(group)
  for is_declaring in [true, false] {
    for other in group[1..] {
      declaring = Server.conflicts.declare(other.id, :other, "")
      reply =
        ann.post_call(if is_declaring { declaring } else { Server.conflicts.take_back(other.id) })
      heard.push(in_full("conflict", reply))
      heard.push(in_full("visits", ann.post_call(Server.visits.mine())))
      wait(2s)
    }

    heard.append(look_around(group))
  }

  for month in [march, april] {
    for other in group {
      logging = Server.logbook.log_no_entry(month, other.id, month.first_day(), "Locked")
      reply =
        ann.post_call(if withdraws { Server.visits.withdraw(month, other.id) } else { logging })
      heard.push(in_full("ending", reply))
    }
  }

  heard + look_around(group)
}

test "every reply to a kitchen is the same whether or not it's drawn, at each stage of a round" {
  set_time_limit(3m)
  stage = Stage.all[each(0..Stage.all.size)]
  (is_coordinator, withdraws) = each((false, false), (true, true))
  heard = heard_alike(stage, is_coordinator, withdraws)
  expect heard.any(it => it.starts_with("/_calls/odds/mine HTTP/1.1 200"))
  expect heard.any(it => it.starts_with("/_calls/history/of_kitchen HTTP/1.1 200"))
  expect heard.any(it => it.starts_with("/_calls/visits/briefing HTTP/1.1 200"))
    == (stage is not :with_no_visit)
}

test "a kitchen with open findings gets the same replies and mail, whether or not a recheck is coming" {
  set_time_limit(3m)
  is_coordinator = each(false, true)
  var heard = List<List<Text>>()
  for host in ["Bo", "Ann"] {
    play(() => {
      var story = Story.with_three_findings()
      if is_coordinator {
        story.coordinator.send(Server.people.set_role(story.bo.id, :coordinator))
      }

      story.report_fix(:dates)
      story.go_to("2027-04-01")
      since = checkpoint()
      rig_visits(april, story.group(), [("Cy", host)], lots: [1, 12, 1])
      story.report_fix(:pests)
      story.send_back(:dates)
      story.go_to("2027-04-09")

      bo_first = [copy story.bo, copy story.ann, copy story.cy]
      mails = since.outgoing_calls("MAIL Bo@example.com").map(mail => copy mail.body)
      expect mails.size == 2
      heard.push(without_randomness(look_around(bo_first) + mails))
    })
  }

  expect heard[0].size == heard[1].size
  for i, text in heard[0] { expect text == heard[1][i] }
}

// ## Waiting for changes

// An open page is also sent hashes of the replies, which differ between any two servers.
fn without_hashes(heard: Str) -> Text {
  var plain = "", at = 0
  while at < heard.size {
    start = at + heard[at..].find_in_or_end(hex_digits)
    end = heard.bytes.skip(start, hex_digits)
    plain.add(if end - start >= 32 { "{heard[at..start]}#" } else { Text(heard[at..end]) })
    at = end
  }

  plain
}

const hex_digits = ascii_set("0123456789abcdef")

// A tab can't outlive its server, so this runs once for each, and both have to give the same
// answer.
test "an open page hears nothing as a secret visit changes hands, whether or not it's their own"
    with test_tabs {
  set_time_limit(3m)
  (stage, secret) = (Stage.all[each(0..Stage.all.size)], each("Ann", "Gus"))
  is_coordinator = each(false, true)
  play(() => {
    group = reach(stage, secret, is_coordinator)
    ann = group[0].client
    tab = ann.open_tab("/")
    var steps = List<Int>(), heard = List<Text>(), seen = tab.received_text().size
    for step in 0..24 {
      match step {
        1 => withdraw_from(visit_to(secret, group))
        3 => ann.send(Server.conflicts.declare(group[4].id, :other, ""))
        4 => ann.send(Server.conflicts.declare(group[5].id, :other, ""))
        6 => ann.send(Server.conflicts.take_back(group[4].id))
        8 => _ = chef("Hal")
        else => {}
      }

      wait(2s)
      received = tab.received_text()
      if received.size > seen {
        steps.push(step)
        heard.push(received[seen..])
      }

      seen = received.size
    }

    // It hears of the kitchen that joined, and 25 seconds later that there's no more news. Each of
    // its five queries gets a 200 and its new result, or else a 204.
    replies = [ann.post_call(Server.rounds.this_month()), ann.post_call(Server.odds.mine())]
    [month, odds] = without_randomness(replies.map(reply => copy reply.body)) else never
    expect steps == [8, 20]
    expect without_randomness(heard).map(text => without_hashes(text)) == [
      "\n#.\u{1e}204\u{1e}200 # {month}\u{1e}200 # {odds}\u{1e}204\u{1e}204",
      "\n#." + "\u{1e}204".repeat(5),
    ]
  })
}

// ## Across a draw

test "a chef who gives up a visit until after the next draw gets it back, drawn or not" {
  play(() => {
    var group = reach(:just_drawn, each("Ann", "Gus"), false)
    for other in group[1..] {
      group[0].client.send(Server.conflicts.declare(other.id, :other, ""))
    }

    move_clock(24h * 31)
    group = signed_in_again(group)
    rig_draw(april, group, ["Cy", "Di", "Ed"])

    // Only Ann may visit Bo. If she isn't sent, that can only be because he's coming to her.
    group[0].client.send(Server.conflicts.take_back(group[1].id))
    expect group[0].client.send(Server.visits.mine()).map(it => copy it.chef) == ["Bo"]
  })
}
