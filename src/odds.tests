import calls { Seen }
import test_tabs { css }
import server/scenarios
import ./conflicts
import ./findings { Case, FindingId }
import ./logbook
import ./main { play }
import ./helpers/accounts { signed_in }
import ./helpers/cast {
  april, chef, chefs, day, days_later, inspect, inspection, march, pairs, run_draw, set_disabled,
}
import ./helpers/story { Story }

with scenarios

// In June, the kitchen that was inspected in March holds 1 + 2 + 2 × (4 + 1) = 13 lots. The other
// two hold 3 each, and one that has just joined holds 1. With two pulls, the chance is
// 13/20 + 2 × 3/20 × 13/17 + 1/20 × 13/19 = 91.4%. With its findings fixed, the chance is
// 3/10 + 2 × 3/10 × 3/7 + 1/10 × 3/9 = 59.0%.
test "the procedure shows each figure, as worked out by hand" with test_tabs {
  play(() => {
    group = chefs(3)
    run_draw(march)
    pair = copy pairs(group)[0]
    inspect(pair, [(:pests, :critical), (:transport, :minor)])
    host = copy days_later(95, [pair.host])[0]
    _ = chef("Di")

    tab = host.client.open_tab("/odds")
    expect tab.is_visible("Procedure · June 2027 round")
    expect tab.texts(css(".procedure output"))
      == ["1", "+ 2", "+ 5", "+ 5", "13 of 20", "65.0%", "91.4%"]
    expect tab.texts(css(".counted-finding b")) == ["+4", "+1", "+4", "+1"]
    expect tab.has_text(css("main"), "You were last inspected on March 1, 2027.")
    expect tab.has_text(css("main"), "For 4 kitchens, that's 2 pulls in all.")
    expect tab.has_text(css(".note"), "you'd hold 3 lots, and your chance would be 59.0%.")
    expect tab.count(css(".lots .base")) == 1 and tab.count(css(".lots .month")) == 2
    expect tab.count(css(".lots .unfixed")) == 5 and tab.count(css(".lots .other")) == 7
    expect tab.count(css(".lots .extra")) == 5

    tab.visit("/")
    expect tab.texts(css(".stats dd")) == [
      "91.4%", "13 of 20 lots", "2", "Adding 10 lots", "2 are overdue", "0", "Nothing is waiting",
    ]
  })
}

test "once a round is drawn, the odds are for the next, and its own are kept" with test_tabs {
  play(() => {
    group = chefs(3)
    run_draw(march)
    pair = copy pairs(group)[0]
    inspect(pair, [(:dates, :major)])
    tab = pair.host.client.open_tab("/odds")
    expect tab.is_visible("Procedure · April 2027 round")
    expect tab.texts(css(".procedure output"))
      == ["1", "+ 0", "+ 2", "+ 2", "5 of 7", "71.4%", "71.4%"]
    expect tab.has_text(css("main"), "March 2027 draw you held 1 of 3 lots, a chance of 33.3%.")
  })
}

test "an inspection clears the months unvisited, and being turned away doesn't" {
  play(() => {
    group = days_later(95, chefs(3))
    june = YearMonth { year: 2027, month: 6 }
    run_draw(june)
    pair = copy pairs(group)[0]
    if each(true, false) {
      sheet = logbook.Inspection { ..inspection([]), visited_on: day("2027-06-04") }
      pair.visitor.client.send(Server.logbook.log_inspection(june, pair.host.id, sheet))
      expect pair.host.client.send(Server.odds.mine())?.next.lots == 1
    } else {
      pair.visitor.client.send(
        Server.logbook.log_no_entry(june, pair.host.id, day("2027-06-04"), "No")
      )
      expect pair.host.client.send(Server.odds.mine())?.next.lots == 4
    }
  })
}

test "a reported fix still counts, and one that's signed off doesn't" {
  play(() => {
    group = chefs(3)
    run_draw(march)
    pair = copy pairs(group)[0]
    inspect(pair, [(:pests, :critical), (:dates, :major)])
    id = FindingId { month: march, kitchen_id: pair.host.id, question: :pests }
    pair.host.client.send(Server.findings.report_fix(id, "Traps"))
    expect pair.host.client.send(Server.odds.mine())?.next.lots == 1 + 4 + 2 * 2
    pair.visitor.client.send(Server.findings.sign_off(Seen.of(Case {
      id,
      progress: :reported("Traps"),
    })))

    expect pair.host.client.send(Server.odds.mine())?.next.lots == 1 + 2 * 2

    // The next round is drawn with the lots that the member was shown.
    host = copy days_later(31, [pair.host])[0]
    shown = host.client.send(Server.odds.mine())?.next
    run_draw(april)
    expect shown is not none and host.client.send(Server.odds.mine())?.this_month == shown
  })
}

test "conflicts don't change anyone's odds, and a kitchen that leaves is out of the drum" {
  play(() => {
    group = chefs(4)
    before = group[0].client.send(Server.odds.mine())
    for other in group[1..] {
      group[0].client.send(Server.conflicts.declare(other.id, :other, ""))
    }

    expect group[0].client.send(Server.odds.mine()) == before
    set_disabled(group[3], true)
    expect group[0].client.send(Server.odds.mine())?.next.total == 3
  })
}

test "there are no odds without a kitchen, and no chance without a draw" with test_tabs {
  play(() => {
    expect signed_in("admin")
      .open_tab("/odds")
      .has_text(css("main"), "once you've registered a kitchen")
    tab = chef("Ann").client.open_tab("/odds", browser: "Ann's")
    expect tab.texts(css(".procedure output")) == ["1", "+ 0", "+ 0", "+ 0", "1 of 1", "No draw"]
  })
}

// ## Double lots

test "the extra lots have their own step, which says which a fix in time would avoid"
    with test_tabs {
  play(() => {
    var story = Story.with_three_findings()
    tab = story.bo.client.open_tab("/odds")
    expect tab.texts(css(".procedure output"))[..5] == ["1", "+ 0", "+ 7", "+ 6", "14 of 16"]
    expect tab.texts(css(".counted-finding small")) == [
      "Due Mar 12, 2027",
      "Due Mar 24, 2027",
      "Due Apr 7, 2027",
      "Report a fix by Mar 12, 2027 to avoid this",
      "Report a fix by Mar 24, 2027 to avoid this",
    ]
    expect tab.is_visible("Fixes reported in time would still avoid 6 of these.")
    tab.visit("/findings")
    expect tab.texts(css(".doubling")) == [
      "· As things stand, it doubles to 8 lots in April.",
      "· As things stand, it doubles to 4 lots in April.",
    ]
    tab.close()

    story.go_to("2027-03-13")
    later = story.bo.client.open_tab("/odds")
    expect later.texts(css(".counted-finding small")) == [
      "Overdue: was due Mar 12, 2027",
      "Due Mar 24, 2027",
      "Due Apr 7, 2027",
      "Already overdue, so only a sign-off avoids this",
      "Report a fix by Mar 24, 2027 to avoid this",
    ]
    expect later.is_visible("Fixes reported in time would still avoid 2 of these.")
  })
}

fn lots_in_draw(edit story: Story, date: Str) -> Int? {
  story.go_to(date)
  run_draw(day(date).year_month())
  story.bo.client.send(Server.odds.mine())?.this_month?.lots
}

test "a coordinator gains nothing by waiting for a deadline to pass" {
  play(() => {
    var story = Story.with_three_findings()
    expect lots_in_draw(edit story, each("2027-04-01", "2027-04-20")) == 14
    expect lots_in_draw(edit story, "2027-05-01") == 16
  })
}

test "a finding doubles only if it was due before the round's month began" {
  (logged_on, held) = each(("2027-03-17", 5), ("2027-03-18", 3))
  play(() => {
    var story = Story()
    story.go_to(logged_on)
    story.log_march([(:dates, :major)])
    expect story.lots() == held
    expect lots_in_draw(edit story, "2027-04-20") == held and story.overdue() == [:major]
  })
}
