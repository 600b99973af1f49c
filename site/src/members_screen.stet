// The kitchens in the group.
import extra/data_table
import ../../src/account
import ../../src/directory
import ./layout { Shell }

view MembersScreen() at "/members" in Shell {
  live me = await Server.account.me()
  live group = await Server.directory.list()
  live leavers = await Server.directory.leavers()
  live columns = [
    data_table.column("kitchen", "Kitchen"),
    data_table.column("chef", "Chef"),
    data_table.column("conflict_count", "Conflicts declared"),
  ]
  live table = data_table.table(@group, listing => copy listing.id, @columns)

  <title>"Members"</title>
  <header>
    <hgroup>
      <h1>"Members"</h1>
      <p>"{@group.size.with_noun("kitchen is", "kitchens are")} in the draw."</p>
      if @me.is_coordinator { <p>"Choose a kitchen to see its record of draws."</p> }
    </hgroup>
    <a class="button" href="/kitchen">"Your kitchen"</a>
    if @me.is_coordinator {
      <a class="button primary" href="/people">"Invite and manage"</a>
    }
  </header>
  for listing in @group if listing.is_unreachable {
    <p class="alert warning">
      "Nobody may visit {listing.kitchen}, since it has a conflict with every other kitchen. It can still be drawn, and that round would then wait. Have a word, or invite another member."
    </p>
  }
  <data_table.Table table={@table} label="Kitchens" empty="No kitchen has been registered yet.">
    view cell(listing, field) {
      if field == "kitchen" and listing.may_open_history {
        <a href="/members/{listing.id}">{listing.kitchen}</a>
      } else {
        {@table.cell_text(listing, field)}
      }
      if field == "kitchen" and listing.is_mine { " " <span class="badge">"Yours"</span> }
    }
  </data_table.Table>
  if @table.page_count > 1 { <data_table.Footer table={@table}/> }
  if not @leavers.is_empty() {
    <section id="leavers">
      <h2>"Kitchens that have left"</h2>
      <ul class="list">
        for leaver in @leavers {
          <li>
            <div>
              <a href="/members/{leaver.id}">{leaver.kitchen}</a> <small>{leaver.chef}</small>
            </div>
          </li>
        }
      </ul>
    </section>
  }
}
