// One kitchen's record of draws: a tally, and a line for each round that it was in.
import locale
import extra/data_table
import ../../share/chance
import ../../src/history { Line, Tally }
import ./layout { Shell }
import ./wording { month_and_year, percent }

view HistoryScreen(kitchen_id: Text) at "/members/{kitchen_id}" in Shell {
  live history = await Server.history.of_kitchen(kitchen_id)
  live sealed = @history.lines.count(line => line.turnout is :sealed)

  <title>"Record of {@history.kitchen}"</title>
  <hgroup>
    <p class="eyebrow">"Record of draws"</p>
    <h1>{@history.kitchen}</h1>
  </hgroup>
  if @history.lines.is_empty() {
    <p class="empty">"This kitchen hasn't been in a round yet."</p>
  } else {
    <div id="tally" class="note">
      if @history.tally.rounds > 0 { <p class="tally">{tally_in_words(@history.tally)}</p> }
      if @sealed > 0 {
        <p>
          "{@sealed.with_noun("round is still sealed, and isn't", "rounds are still sealed, and aren't")} counted yet. Until a visit is logged, this page reads the same whether or not the kitchen was drawn."
        </p>
      }
    </div>
    <LineTable kitchen_id={kitchen_id} lines={@history.lines}/>
  }
}

fn tally_in_words(tally: Tally) -> Text {
  rounds = tally.rounds.with_noun("round", "rounds")
  drawn = match tally.times_drawn {
    0 if tally.rounds == 1 => "Not drawn in {rounds}"
    0 => "Drawn in none of {rounds}"
    1 => "Drawn once in {rounds}"
    else => "Drawn {tally.times_drawn} times in {rounds}"
  }

  "{drawn}. The odds gave {chance.sum_as_text(tally.expected)}."
}

view LineTable(kitchen_id: Str, lines: List<Line>) {
  live columns = [
    data_table.column("month", "Round", sortable: false),
    data_table.column("lots", "Lots held", sortable: false),
    data_table.column("chance", "Chance of a visit", sortable: false),
    data_table.column("turnout", "How it went", sortable: false),
  ]

  // One page holds every line. With `is_paged: false`, long cells would be cut off.
  live query = data_table.Query { page_size: lines.size }
  live table = data_table.table(lines, line => "{line.month}", @columns, @query)

  <data_table.Table table={@table} label="Rounds">
    view cell(line, field) {
      match field {
        "month" => <a href="/rounds/{line.month}">{month_and_year(line.month)}</a>
        "lots" => "{line.lots} of {line.total}"
        "chance" => "{percent(line.chance)}"
        else => <HowItWent kitchen_id={kitchen_id} line={line}/>
      }
    }
  </data_table.Table>
}

view HowItWent(kitchen_id: Str, line: Line) {
  match line.turnout {
    :sealed => <span class="muted">"Still sealed"</span>
    :not_drawn => "Not drawn"
    :inspected(day, findings) => <a href="/findings/{line.month}/{kitchen_id}">
      "Inspected on {locale.date(day)}, "
      if findings == 0 { "no findings" } else { {findings.with_noun("finding", "findings")} }
    </a>
    :no_entry(day) => <a href="/findings/{line.month}/{kitchen_id}">
      "The visitor couldn't get in on {locale.date(day)}"
    </a>
  }
}
