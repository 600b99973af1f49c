import test_tabs
import server/scenarios
import ./main { play }
import ./helpers/accounts { invited }

with scenarios

fn details(name: state.Name) -> KitchenDetails { KitchenDetails { name, address: "1 Mill Lane" } }

test "a member registers their kitchen, and then corrects it" with test_tabs {
  play(() => {
    ann = invited("ann").0
    tab = ann.open_tab("/kitchen")
    tab.type("Kitchen name", "Ann's Pies")
    tab.type("Address", " ")
    tab.click("Put my kitchen in the draw")
    expect tab.is_visible("Enter an address of up to 300 characters.")
    tab.type("Address", "1 Mill Lane")
    tab.click("Put my kitchen in the draw")

    tab.visit("/kitchen")
    tab.type("Address", "2 Mill Lane")
    tab.click("Save")
    expect ann.send(Server.kitchens.mine())
      == KitchenDetails { name: "Ann's Pies", address: "2 Mill Lane" }
  })
}

test "a member has one kitchen, and a kitchen has one member" {
  play(() => {
    (ann, bo) = (invited("ann").0, invited("bo").0)
    ann.send(Server.kitchens.register(details("Pies")))
    expect ann.send(Server.kitchens.register(details("Tarts"))) fails e
      and e.message == "You've already registered a kitchen."

    taken = "Another member has registered that kitchen."
    expect bo.send(Server.kitchens.register(details(" PIES "))) fails e and e.message == taken
    bo.send(Server.kitchens.register(details("Buns")))
    expect bo.send(Server.kitchens.update(Edit.of(details("Buns"), details("pies")))) fails e
      and e.message == taken
  })
}

test "an edit from a screen that's out of date doesn't undo a newer one" {
  play(() => {
    ann = invited("ann").0
    ann.send(Server.kitchens.register(details("Pies")))
    _ = ann.send(Server.kitchens.update(Edit.of(details("Pies"), details("Tarts"))))
    expect ann.send(Server.kitchens.update(Edit.of(details("Pies"), details("Flans")))) fails _
    expect ann.send(Server.kitchens.mine())?.name == "Tarts"
  })
}

test "a kitchen can't be registered again with a phone's apostrophe, or under an invisible name" {
  play(() => {
    (ann, bo) = (invited("ann").0, invited("bo").0)
    ann.send(Server.kitchens.register(details("Ann's Pies")))
    name: state.Name = each("Ann’s Pies", "\u{3164}", "\u{ad}")
    expect bo.send(Server.kitchens.register(details(name))) fails e and e.field == "name"
  })
}

test "a name is taken if it reads the same as another, and free if it doesn't" {
  play(() => {
    (ann, bo) = (invited("ann").0, invited("bo").0)
    ann.send(Server.kitchens.register(details("Ann's Pies")))
    bo.send(Server.kitchens.register(details("Buns")))
    for apostrophe in ["'", "‘", "’", "ʼ", "＇"] {
      for gap in [" ", "  ", "\t", "\n", "\u{a0}", " \u{200b} "] {
        for unseen in ["", "\u{ad}", "\u{200b}", "\u{200e}", "\u{fe0f}"] {
          name = state.Name("Ann{apostrophe}s{gap}Pi{unseen}es")
          expect bo.send(Server.kitchens.update(Edit.of(details("Buns"), details(name)))) fails e
            and e.message == "Another member has registered that kitchen."
        }
      }
    }

    free: state.Name = each("Ann's Pie", "Ann's Pies 2", "Änn's Pies", "安的馅饼", "🥧")
    expect bo.send(Server.kitchens.update(Edit.of(details("Buns"), details(free)))).name == free
  })
}
