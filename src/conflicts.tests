import test_tabs { css }
import server/scenarios
import ./account { signed_in }
import ./cast { chef }
import ./main { play }

with scenarios

test "a member declares a conflict, and takes it back" with test_tabs {
  play(() => {
    (ann, _, _) = (chef("Ann"), chef("Bo"), chef("Cy"))
    tab = ann.client.open_tab("/conflicts")
    expect tab.is_visible("You haven't declared any conflicts.")
    tab.type("Conflict with", "Cy's Kitchen (Cy)")
    tab.type("Reason", "I used to work there")
    tab.type("Note to yourself", "2019 to 2022")
    tab.click("Declare conflict")
    expect tab.texts(css(".list strong")) == ["Cy's Kitchen"]
    expect tab.texts(css(".list small")) == ["I used to work there · 2019 to 2022"]
    expect tab.texts(css("[name=kitchen_id] option")) == ["Choose a kitchen", "Bo's Kitchen (Bo)"]

    tab.click("Take back the conflict with Cy's Kitchen")
    tab.click("Take it back")
    expect ann.client.send(Server.conflicts.mine()).is_empty()
  })
}

test "a conflict has to be with another kitchen, and is declared once" {
  play(() => {
    (ann, bo) = (chef("Ann"), chef("Bo"))
    expect ann.client.send(Server.conflicts.declare(ann.id, :other, "")) fails e
      and e.message.contains("your own kitchen")
    expect ann.client.send(Server.conflicts.declare("nobody", :other, "")) fails e
      and e.kind is :not_found
    ann.client.send(Server.conflicts.declare(bo.id, :other, ""))
    expect ann.client.send(Server.conflicts.declare(bo.id, :dispute, "")) fails e
      and e.message.contains("already declared")
  })
}

test "the other kitchen can't read a conflict or take it back" {
  play(() => {
    (ann, bo) = (chef("Ann"), chef("Bo"))
    before = bo.client.send(Server.conflicts.mine())
    ann.client.send(Server.conflicts.declare(bo.id, :dispute, "Unpaid invoice"))
    expect bo.client.send(Server.conflicts.mine()) == before
    expect signed_in("admin").send(Server.conflicts.mine()).is_empty()
    bo.client.send(Server.conflicts.take_back(ann.id))
    expect ann.client.send(Server.conflicts.mine()).size == 1
  })
}
