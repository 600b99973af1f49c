import test_tabs { css }
import server/scenarios
import ./account { signed_in }
import ./cast { chef, chefs, days_later }
import ./main { play }

with scenarios

test "a member declares a conflict, and takes it back" with test_tabs {
  play(() => {
    (ann, _, _) = (chef("Ann"), chef("Bo"), chef("Cy"))
    tab = ann.client.open_tab("/conflicts")
    expect tab.is_visible("You haven't declared any conflicts.")
    tab.type("Conflict with", "Cy's Kitchen (Cy)")
    tab.type("Reason", "I used to work there")
    tab.type("Note to yourself", "2019 to 2022")
    tab.click("Declare conflict")
    expect tab.texts(css(".list strong")) == ["Cy's Kitchen"]
    expect tab.texts(css(".list small")) == ["I used to work there · 2019 to 2022"]
    expect tab.texts(css("[name=kitchen_id] option")) == ["Choose a kitchen", "Bo's Kitchen (Bo)"]

    tab.click("Take back the conflict with Cy's Kitchen")
    tab.click("Take it back")
    expect ann.client.send(Server.conflicts.mine()).is_empty()
  })
}

test "a conflict has to be with another kitchen, and is declared once" {
  play(() => {
    (ann, bo) = (chef("Ann"), chef("Bo"))
    expect ann.client.send(Server.conflicts.declare(ann.id, :other, "")) fails e
      and e.message.contains("your own kitchen")
    expect ann.client.send(Server.conflicts.declare("nobody", :other, "")) fails e
      and e.kind is :not_found
    ann.client.send(Server.conflicts.declare(bo.id, :other, ""))
    expect ann.client.send(Server.conflicts.declare(bo.id, :dispute, "")) fails e
      and e.message.contains("already declared")
  })
}

test "the other kitchen can't read a conflict or take it back" {
  play(() => {
    (ann, bo) = (chef("Ann"), chef("Bo"))
    before = bo.client.send(Server.conflicts.mine())
    ann.client.send(Server.conflicts.declare(bo.id, :dispute, "Unpaid invoice"))
    expect bo.client.send(Server.conflicts.mine()) == before
    expect signed_in("admin").send(Server.conflicts.mine()).is_empty()
    bo.client.send(Server.conflicts.take_back(ann.id))
    expect ann.client.send(Server.conflicts.mine()).size == 1
  })
}

test "each conflict can be taken back three times a month, and can always be declared" {
  play(() => {
    var group = chefs(9)
    for _ in 0..2 {
      ann = copy group[0].client
      for other in group[1..] {
        _ = ann.post_call(Server.conflicts.declare(other.id, :other, ""))
        for _ in 0..3 {
          // The second press finds nothing to take back, so it doesn't count.
          for _ in 0..2 { ann.send(Server.conflicts.take_back(other.id)) }
          ann.send(Server.conflicts.declare(other.id, :other, ""))
        }

        expect ann.send(Server.conflicts.take_back(other.id)) fails e
          and e.message.contains("3 times this month")
      }

      expect ann.send(Server.conflicts.mine()).size == 8
      group = days_later(31, group)
    }
  })
}
