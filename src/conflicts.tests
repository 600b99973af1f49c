import calls { Seen }
import test_tabs { css }
import server/scenarios
import ./findings { Case, FindingId }
import ./logbook { Inspection }
import ./visits
import ./main { play }
import ./helpers/accounts { signed_in }
import ./helpers/cast {
  april, chef, chefs, day, days_later, inspection, march, rig_visits, run_draw,
}

with scenarios

test "a member declares a conflict, and takes it back" with test_tabs {
  play(() => {
    (ann, _, _) = (chef("Ann"), chef("Bo"), chef("Cy"))
    tab = ann.client.open_tab("/conflicts")
    expect tab.is_visible("You haven't declared any conflicts.")
    tab.type("Conflict with", "Cy's Kitchen (Cy)")
    tab.type("Reason", "I used to work there")
    tab.type("Note to yourself", "2019 to 2022")
    tab.click("Declare conflict")
    expect tab.texts(css(".list strong")) == ["Cy's Kitchen"]
    expect tab.texts(css(".list small")) == ["I used to work there · 2019 to 2022"]
    expect tab.texts(css("[name=kitchen_id] option")) == ["Choose a kitchen", "Bo's Kitchen (Bo)"]

    tab.click("Take back the conflict with Cy's Kitchen")
    tab.click("Take it back")
    expect ann.client.send(Server.conflicts.mine()).is_empty()
  })
}

test "a conflict has to be with another kitchen, and is declared once" {
  play(() => {
    (ann, bo) = (chef("Ann"), chef("Bo"))
    expect ann.client.send(Server.conflicts.declare(ann.id, :other, "")) fails e
      and e.message.contains("your own kitchen")
    expect ann.client.send(Server.conflicts.declare("nobody", :other, "")) fails e
      and e.kind is :not_found
    ann.client.send(Server.conflicts.declare(bo.id, :other, ""))
    expect ann.client.send(Server.conflicts.declare(bo.id, :dispute, "")) fails e
      and e.message.contains("already declared")
  })
}

test "the other kitchen can't read a conflict or take it back" {
  play(() => {
    (ann, bo) = (chef("Ann"), chef("Bo"))
    before = bo.client.send(Server.conflicts.mine())
    ann.client.send(Server.conflicts.declare(bo.id, :dispute, "Unpaid invoice"))
    expect bo.client.send(Server.conflicts.mine()) == before
    expect signed_in("admin").send(Server.conflicts.mine()).is_empty()
    bo.client.send(Server.conflicts.take_back(ann.id))
    expect ann.client.send(Server.conflicts.mine()).size == 1
  })
}

test "each conflict can be taken back three times a month, and can always be declared" {
  play(() => {
    var group = chefs(9)
    for _ in 0..2 {
      ann = copy group[0].client
      for other in group[1..] {
        _ = ann.post_call(Server.conflicts.declare(other.id, :other, ""))
        for _ in 0..3 {
          // The second press finds nothing to take back, so it doesn't count.
          for _ in 0..2 { ann.send(Server.conflicts.take_back(other.id)) }
          ann.send(Server.conflicts.declare(other.id, :other, ""))
        }

        expect ann.send(Server.conflicts.take_back(other.id)) fails e
          and e.message.contains("3 times this month")
      }

      expect ann.send(Server.conflicts.mine()).size == 8
      group = days_later(31, group)
    }
  })
}

// ## After the draw

test "a kitchen can't throw out a bad inspection by declaring a conflict with its visitor"
    with test_tabs {
  play(() => {
    var group = days_later(19, chefs(4))
    rig_visits(march, group, [("Ann", "Bo"), ("Cy", "Di")])
    group = days_later(5, group)
    for other in group.filter(it => it.name is "Ann" | "Di") {
      group[1].client.send(Server.conflicts.declare(other.id, :dispute, "Unpaid invoice"))
    }

    group = days_later(7, group)
    run_draw(april)
    [ann, bo, ..] = days_later(1, group) else never
    held = ann.client.send(Server.visits.mine()).filter(it => it.month == march)
    expect held.map(it => "{it.chef} by {it.due_on}") == ["Bo by 2027-04-10"]

    sheet = Inspection { ..inspection([(:pests, :critical)]), visited_on: day("2027-04-02") }
    ann.client.send(Server.logbook.log_inspection(march, bo.id, sheet))
    for reader in [copy ann.client, copy bo.client, signed_in("admin")] {
      tab = reader.open_tab("/findings/2027-03/{bo.id}")
      expect tab.is_visible("The kitchen had declared a conflict with its visitor.")
      expect tab.texts(css(".finding .badge")) == ["Critical"]
      expect not tab.received_text().contains("dispute")
      expect not tab.received_text().contains("Unpaid invoice")
    }

    id = FindingId { month: march, kitchen_id: bo.id, question: :pests }
    bo.client.send(Server.findings.report_fix(id, "Traps"))
    seen = Seen.of(Case { id, progress: :reported("Traps") })
    expect ann.client.send(Server.findings.sign_off(seen)) fails e and e.kind is :forbidden
  })
}

test "the Conflicts page explains the exception alike to a drawn kitchen and to the others"
    with test_tabs {
  play(() => {
    group = chefs(3)
    run_draw(march)
    notes = group.map(member => member.client.open_tab("/conflicts").texts(css("hgroup p, .note")))
    expect notes[0][1].contains("a chef who already holds a visit to your kitchen keeps it")
    expect notes[1] == notes[0] and notes[2] == notes[0]
  })
}
