import test_tabs { css }
import server/scenarios { becomes_true }
import ./main { play }
import ./helpers/accounts { signed_in }
import ./helpers/cast { bystander, chef, chefs, days_later, inspect, march, pairs, run_draw }

with scenarios, test_tabs

test "the coordinator draws from the first screen, and a visitor's own shows their visit" {
  play(() => {
    var group = chefs(2)
    office = signed_in("admin").open_tab("/")
    expect office.is_visible("A draw needs at least 3 kitchens, and the group has 2 so far.")
    group.push(chef("Cy"))
    member = group[0].client.open_tab("/", browser: "Ann's")
    expect member.has_text(css(".plate"), "3 kitchens are in the drum, and 1 will be drawn")
    expect not member.is_visible("Draw this round")

    office.click("Draw this round")
    office.click("Draw and seal")
    expect office.texts(css(".stamp")) == ["Sealed"] and not office.is_visible("Draw this round")
    expect becomes_true(5s, () => member.is_visible("0 of 1 visit logged"))

    pair = copy pairs(group)[0]
    visitor = pair.visitor.client.open_tab("/", browser: "visitor's")
    expect visitor.texts(css(".assignment h3")) == ["{pair.host.name}'s Kitchen"]
    expect visitor.texts(css(".assignment .badge")) == ["Due Mar 22"]
  })
}

test "the drawn kitchen's first screen reads just as a bystander's does" {
  play(() => {
    group = chefs(3)
    run_draw(march)
    pair = copy pairs(group)[0]
    host = pair.host.client.open_tab("/", browser: "host's")
    other = bystander(group, pair).client.open_tab("/", browser: "bystander's")
    expect host.texts(css("main")) == other.texts(css("main"))
  })
}

test "a second press, from a screen that's behind, is told that the first draw stands" {
  play(() => {
    group = chefs(3)
    office = signed_in("admin").open_tab("/")
    office.click("Draw this round")
    run_draw(march)
    first = pairs(group)
    office.click("Draw and seal")
    expect office.has_text(css("body"), "already been drawn, and the first draw stands")
    expect pairs(group) == first
  })
}

test "a draw whose reply is lost is made once" {
  play(() => {
    group = chefs(4)
    office = signed_in("admin").open_tab("/")
    office.click("Draw this round")
    office.set_network(each(:lost_request(1), :lost_reply(1)))
    office.click("Draw and seal")
    expect becomes_true(45s, () => office.is_visible("0 of 2 visits logged"))
    expect pairs(group).size == 2
  })
}

test "a round is finished when its last visit is logged, and next month's starts undrawn" {
  play(() => {
    group = chefs(4)
    run_draw(march)
    inspect(pairs(group)[0], [])
    tab = group[0].client.open_tab("/")
    expect tab.is_visible("1 of 2 visits logged") and tab.texts(css(".stamp")) == ["Sealed"]
    expect tab.count(css(".envelopes span")) == 2 and tab.count(css(".envelopes .opened")) == 1
    inspect(pairs(group)[0], [])
    expect becomes_true(5s, () => tab.texts(css(".stamp")) == ["Finished"])
    tab.close()

    later = days_later(31, group)[0].client.open_tab("/", browser: "another")
    expect later.is_visible("April 2027") and later.texts(css(".stamp")) == ["Not drawn yet"]
  })
}
