import test_tabs { css }
import server/scenarios
import ./conflicts
import ./main { play }
import ./helpers/accounts { signed_in }
import ./helpers/cast { chefs, set_disabled }

with scenarios, test_tabs

test "members see who is in the draw, and how many conflicts each has declared" {
  play(() => {
    group = chefs(4)
    for other in group[..2] {
      group[2].client.send(Server.conflicts.declare(other.id, :other, ""))
    }

    set_disabled(group[3], true)
    tab = group[1].client.open_tab("/members")
    expect tab.is_visible("3 kitchens are in the draw.") and not tab.is_visible("Invite and manage")
    expect tab.texts(css("tbody td"))
      == ["Ann's Kitchen", "Ann", "0", "Bo's Kitchen Yours", "Bo", "0", "Cy's Kitchen", "Cy", "2"]
  })
}

test "only a coordinator is warned of a kitchen that nobody may visit" {
  play(() => {
    group = chefs(3)
    office = signed_in("admin").open_tab("/members")
    group[0].client.send(Server.conflicts.declare(group[1].id, :other, ""))
    office.reload()
    expect office.count(css(".alert")) == 0

    group[2].client.send(Server.conflicts.declare(group[0].id, :other, ""))
    office.reload()
    expect office.count(css(".alert")) == 1
    expect office.has_text(css(".alert"), "Nobody may visit Ann's Kitchen")
    expect not group[1].client.send(Server.directory.list()).any(it => it.is_unreachable)
  })
}
