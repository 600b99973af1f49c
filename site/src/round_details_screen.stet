// One round: what's known of it while it's sealed, and the whole of it afterward.
import icons { Icon }
import locale
import time { YearMonth }
import extra/data_table
import ../../src/archive { Changes, Holding, Opened, PastVisit }
import ./envelopes { Envelopes, Stamp }
import ./layout { Shell }
import ./replay
import ./wording { month_and_year }

view RoundDetailsScreen(month: YearMonth) at "/rounds/{month}" in Shell {
  live details = await Server.archive.record(month)
  live round = @details.summary

  <title>{month_and_year(month)}</title>
  <div class="card plate">
    <header>
      <hgroup>
        <p class="eyebrow">"Drawn by {@round.drawn_by} on {locale.date(@round.drawn_on)}"</p>
        <h1>{month_and_year(month)}</h1>
      </hgroup>
      <Stamp round={@round}/>
    </header>
    <Envelopes round={@round}/>
    <dl class="facts">
      <div><dt>"Seal, published at the draw"</dt><dd><code>{@round.seal}</code></dd></div>
    </dl>
  </div>
  if @details.opened is some(opened) {
    <Results month={month} seal={@round.seal} opened={opened}/>
  } else {
    <div class="note">
      <p>
        "The seal is a fingerprint of the draw. Copy it down if you like. When the last visit is logged, this page will show the seed behind it, and replay the draw to check that the seed and the numbers of lots weren't changed."
      </p>
    </div>
    <section>
      <h2>"In the drum"</h2>
      <Names names={@details.kitchens}/>
    </section>
  }
  <GroupChanges changes={@details.changes}/>
}

view GroupChanges(changes: Changes) {
  live since = if changes.since is some(month) { " since {month_and_year(month)}" } else { "" }

  if changes.since is not none and changes.came_in.is_empty() and changes.left_out.is_empty() {
    <p class="muted">"No kitchen came in or was left out{@since}."</p>
  }
  if not changes.came_in.is_empty() {
    <section id="came-in">
      <h2>"Came in{@since}"</h2><Names names={changes.came_in}/>
    </section>
  }
  if not changes.left_out.is_empty() {
    <section id="left-out">
      <h2>"Left out{@since}"</h2><Names names={changes.left_out}/>
    </section>
  }
}

view Names(names: List<Text>) {
  <ul class="names">
    for i, name in names key i { <li>{name}</li> }
  </ul>
}

view Results(month: YearMonth, seal: Str, opened: Opened) {
  live replayed = replay.of(seal, opened)

  if @replayed.seal_matches and @replayed.visits_match {
    <p class="alert success">
      <Icon name={icons.shield_check}/>
      "Your browser has replayed this draw. The seed fits the seal, and picks just the kitchens that were visited."
    </p>
  } else {
    <p class="alert danger">
      <Icon name={icons.shield_alert}/>
      "This record doesn't match its seal. Something was changed after the draw, so tell the group."
    </p>
  }
  <h2>"The pulls"</h2>
  <ol class="procedure">
    for i, step in @replayed.steps key i {
      <li>
        <div class="stack">
          <h3>{step.holding.kitchen}</h3>
          if step.visit is some(visit) { <VisitSummary month={month} visit={visit}/> }
        </div>
        <span class="ticket">"Lot {step.pull.lot} of {step.pull.out_of}"</span>
      </li>
    }
  </ol>
  <h2>"The drum"</h2>
  <DrumTable holdings={opened.holdings}/>
  <ByHand opened={opened}/>
}

view VisitSummary(month: YearMonth, visit: PastVisit) {
  <p>
    "{visit.visitor} called on {locale.date(visit.visited_on, :month_and_day)}, and "
    match visit.findings {
      none => "couldn't get in. "
      some(0) => "recorded no new findings. "
      some(count) => "recorded {count.with_noun("finding", "findings")}. "
    }
    if visit.may_read {
      <a href="/findings/{month}/{visit.kitchen_id}">"Read the report"</a>
    }
  </p>
  for i, handover in visit.handovers key i {
    <p class="muted">"{handover.label}, so the visit was passed on."</p>
  }
}

view DrumTable(holdings: List<Holding>) {
  live columns = [
    data_table.column("kitchen", "Kitchen"),
    data_table.column("lots", "Lots"),
    data_table.column("first_lot", "Numbers"),
    data_table.column("conflicts", "Conflicts declared"),
  ]
  live table = data_table.table(holdings, it => copy it.kitchen_id, @columns, is_paged: false)

  <data_table.Table table={@table} label="The drum">
    view cell(holding, field) {
      if field == "first_lot" and holding.lots > 1 {
        "{holding.first_lot}–{holding.first_lot + holding.lots - 1}"
      } else {
        {@table.cell_text(holding, field)}
      }
    }
  </data_table.Table>
}

view ByHand(opened: Opened) {
  live lots = opened.holdings.map(holding => "{holding.lots}").join(",")

  <details>
    <summary>"Check it without this app"</summary>
    <ol>
      <li>
        "Take the SHA-256 of the seed and the lots, "
        <code>"{opened.seed} {@lots}"</code>
        ". That should be the seal."
      </li>
      <li>
        "For pull 1, take the SHA-256 of "
        <code>"{opened.seed} 1"</code>
        ", and read its first 12 digits as a number in hex."
      </li>
      <li>
        "Divide that by the number of lots in the drum. The remainder, plus one, is the lot that's pulled."
      </li>
      <li>
        "Take out that kitchen's lots, number the rest afresh from 1, and repeat for pull 2, and so on."
      </li>
    </ol>
  </details>
}
