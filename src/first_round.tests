// Follows the steps of "Trying it" in README.md, so keep the two alike.
import test_tabs { BrowserTab, css, open_tab }
import server/scenarios { checkpoint, wait }
import ../share/checklist { Question }
import ./main { play }
import ./helpers/accounts { mailed_code, sign_in_by_form }

const names: [Str] = ["Ann", "Bo", "Cy"]

fn join(tab: BrowserTab, name: Str, code: Str) {
  tab.visit("/reset#{code}")
  tab.type("Password", "try-it-out")
  tab.click("Set password")
  tab.click("Sign in with it")
  sign_in_by_form(tab, name, "try-it-out")
  tab.click("Register your kitchen")
  tab.type("Kitchen name", "{name}'s Kitchen")
  tab.type("Address", "1 {name} Street")
  tab.click("Put my kitchen in the draw")
  tab.click("Sign out")
}

test "README.md's steps lead from no data to a finished round" with scenarios, test_tabs {
  set_time_limit(3m)
  play(() => {
    (tab, at_first) = (open_tab("/"), checkpoint())
    sign_in_by_form(tab, "admin", "a-password")
    tab.click("Members")
    tab.click("Invite and manage")
    for name in names {
      tab.type("Their name", name)
      tab.type("Their email", "{name}@example.com")
      tab.click("Invite")
    }

    tab.click("Sign out")
    for name in names { join(tab, name, mailed_code(name, at_first)) }

    sign_in_by_form(tab, "admin", "a-password")
    at_the_draw = checkpoint()
    tab.click("Draw this round")
    tab.click("Draw and seal")
    expect tab.texts(css(".stamp")) == ["Sealed"]
    tab.click("Sign out")

    wait(10s)
    [visitor] = names.filter(it => at_the_draw.outgoing_calls("MAIL {it}@example.com").size > 0)
      else panic("just one chef is mailed")

    sign_in_by_form(tab, visitor, "try-it-out")
    tab.click(css("a", text: "Open the sheet"))
    for question in Question.all { tab.click("{question.title}: Pass") }
    tab.click("Log this visit")
    tab.click("See the results")
    expect tab.texts(css(".stamp")) == ["Finished"]
    expect tab.has_text(css(".alert"), "The seed fits the seal")
  })
}
