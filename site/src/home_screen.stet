// The first screen: this month's round, and whatever this member has to do.
import icons { Icon }
import locale
import ../../src/findings { FindingCard, ToDo }
import ../../src/odds { Odds }
import ../../src/rounds
import ../../src/visits { Assignment }
import ./layout { Shell }
import ./round_plate { RoundPlate }
import ./welcome { Outline }
import ./wording { lot_count, month_and_year, percent }

view Home() at "/" in Shell {
  live current = await Server.rounds.this_month()
  live worksheet = await Server.odds.mine()
  live to_do = await Server.findings.to_do()
  live assignments = await Server.visits.mine()

  <title>"Kitchen Audit Draw"</title>
  <RoundPlate current={@current}/>
  if @worksheet is none {
    <div class="note">
      <p>
        if @current.may_draw {
          "If you run a kitchen too, register it. It's drawn like any other, and you'll get no warning."
        } else {
          "Your kitchen isn't in the draw yet. Register it to be visited, and to visit others."
        }
      </p>
      <a class="button" href="/kitchen">"Register your kitchen"</a>
    </div>
  } else {
    <section>
      <h2>"Visits for you to make"</h2>
      if @assignments.is_empty() {
        <p class="empty">
          "You have none just now. If another chef withdraws, theirs may come to you."
        </p>
      }
      for assignment in @assignments key "{assignment.month} {assignment.kitchen_id}" {
        <AssignmentCard assignment={assignment}/>
      }
    </section>
  }
  <Gauges odds={@worksheet?.next} to_do={@to_do}/>
  if @worksheet is none {
    <h2>"How it works"</h2>
    <Outline/>
  }
}

view Gauges(odds: Odds?, to_do: ToDo) {
  live own_overdue = to_do.own.count(card => card.urgency.value.is_overdue)

  <dl class="stats">
    if odds is some(next) {
      <div>
        <dt><a href="/odds">"Your chance in {locale.month_name(next.month.month)}"</a></dt>
        <dd>
          if next.chance is some(chance) { {percent(chance)} } else { "No draw" }
        </dd>
        <dd>"{next.lots} of {lot_count(next.total)}"</dd>
      </div>
      <div id="unfixed">
        <dt><a href="/findings">"Unfixed in your kitchen"</a></dt>
        <dd>"{to_do.own.size}"</dd>
        <dd>"Adding {lot_count(to_do.own.sum(lots_in_next_round))}"</dd>
        if @own_overdue > 0 {
          <dd class="danger">"{@own_overdue.with_noun("is", "are")} overdue"</dd>
        }
      </div>
    }
    <div>
      <dt><a href="/findings">"Fixes for you to sign off"</a></dt>
      <dd>"{to_do.to_review.size}"</dd>
      <dd>
        if to_do.to_review.is_empty() { "Nothing is waiting" } else { "They count until you do" }
      </dd>
    </div>
    if to_do.overdue is some(count) {
      <div id="overdue">
        <dt><a href="/findings">"Overdue findings"</a></dt>
        <dd class.danger={count > 0}>"{count}"</dd>
        <dd>"In the whole group"</dd>
      </div>
    }
  </dl>
}

fn lots_in_next_round(card: FindingCard) -> Int {
  lots = card.urgency.value.severity.lots
  if card.doubles_in is none { lots } else { 2 * lots }
}

view AssignmentCard(assignment: Assignment) {
  <article class="card assignment">
    <div>
      <p class="eyebrow">
        <Icon name={icons.eye_off}/>
        "For your eyes only · {month_and_year(assignment.month)}"
      </p>
      <h3>{assignment.kitchen.name}</h3>
      <p class="muted">{assignment.kitchen.address}</p>
    </div>
    <span class="badge" class.danger={assignment.is_overdue}>
      if assignment.is_overdue { "Was due " } else { "Due " }
      {locale.date(assignment.due_on, :month_and_day)}
    </span>
    <a
      class="button primary"
      href="/visits/{assignment.month}/{assignment.kitchen_id}"
      aria-label="Open the sheet for {assignment.kitchen.name}"
    >
      "Open the sheet"
    </a>
  </article>
}
