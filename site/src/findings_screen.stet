// The findings that a member has to act on, and every report that they may read.
import locale
import extra/data_table
import ../../src/findings { OpenFinding }
import ../../src/kitchens
import ../../src/logbook { ReportLine }
import ./badges { Deadline, SeverityBadge }
import ./finding_card { FindingList }
import ./layout { Shell }

view FindingsScreen() at "/findings" in Shell {
  live to_do = await Server.findings.to_do()
  live stuck = await Server.findings.stuck()
  live all_open = await Server.findings.all_open()
  live kitchen = await Server.kitchens.mine()
  live reports = await Server.logbook.reports()

  <title>"Findings"</title>
  <hgroup>
    <h1>"Findings"</h1>
    <p>
      "A finding adds to a kitchen's lots in every draw, until someone else signs it off. One that's overdue can count double."
    </p>
  </hgroup>
  for card in @stuck
      key "{card.case.id.month} {card.case.id.kitchen_id} {card.case.id.question.name}" {
    <p class="alert warning">
      "{card.kitchen}: the fix for {card.case.id.question.title}, found on {locale.date(card.urgency.value.found_on)}, needs another coordinator. Nobody who can sign in may sign it off, and the finding counts until someone does."
    </p>
  }
  if not @to_do.to_review.is_empty() {
    <section id="to-review">
      <h2>"Fixes for you to sign off"</h2>
      <FindingList cards={@to_do.to_review}/>
    </section>
  }
  if @kitchen is not none {
    <section id="own">
      <h2>"Unfixed in your kitchen"</h2>
      if @to_do.own.is_empty() {
        <p class="empty">"There's nothing to fix."</p>
      } else {
        <FindingList cards={@to_do.own}/>
      }
    </section>
  }
  if @all_open is some(lines) {
    <section id="open">
      <h2>"Every open finding"</h2>
      <OpenTable lines={lines}/>
    </section>
  }
  <section>
    <h2>"Reports that you can read"</h2>
    <ReportTable reports={@reports}/>
  </section>
}

// The rows stay in the server's order, which no one column gives.
view OpenTable(lines: List<OpenFinding>) {
  live columns = [
    data_table.column("question", "Finding", sortable: false),
    data_table.column("kitchen", "Kitchen", sortable: false),
    data_table.column("severity", "Severity", sortable: false),
    data_table.column("found_on", "Found", sortable: false),
    data_table.column("due_on", "Deadline", sortable: false),
    data_table.column("has_fix_waiting", "Fix", sortable: false),
  ]
  live table =
    data_table.table(lines, it => "{it.month} {it.kitchen_id} {it.question.name}", @columns)

  <data_table.Table table={@table} label="Open findings" empty="No kitchen has an open finding.">
    view cell(line, field) {
      match field {
        "question" => <a class="row-link" href="/findings/{line.month}/{line.kitchen_id}">
          {line.question.title}
        </a>
        "severity" => <SeverityBadge severity={line.urgency.value.severity}/>
        "found_on" => "{locale.date(line.urgency.value.found_on)}"
        "due_on" => <Deadline urgency={line.urgency.value}/>
        "has_fix_waiting" => if line.has_fix_waiting { "Waiting for review" } else { "To be done" }
        else => "{@table.cell_text(line, field)}"
      }
    }
  </data_table.Table>
  if @table.page_count > 1 { <data_table.Footer table={@table}/> }
}

view ReportTable(reports: List<ReportLine>) {
  live columns = [
    data_table.column("kitchen", "Kitchen"),
    data_table.column("visited_on", "Visited"),
    data_table.column("visitor", "Visitor"),
    data_table.column("findings", "Findings"),
    data_table.column("unfixed", "Unfixed"),
  ]
  live table = data_table.table(
    reports,
    it => "{it.month} {it.kitchen_id}",
    @columns,
    default_sort: "-visited_on",
  )

  <data_table.Table
    table={@table}
    label="Reports"
    empty="Reports by you or about you will be listed here."
  >
    view cell(line, field) {
      match field {
        "kitchen" => <a class="row-link" href="/findings/{line.month}/{line.kitchen_id}">
          {line.kitchen}
        </a>
        "visited_on" => "{locale.date(line.visited_on)}"
        "findings" if not line.was_inspected => "No entry"
        else => "{@table.cell_text(line, field)}"
      }
    }
  </data_table.Table>
  if @table.page_count > 1 { <data_table.Footer table={@table}/> }
}
