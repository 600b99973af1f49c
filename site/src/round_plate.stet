// This month's round, at the top of the first screen. A coordinator draws it from here.
import locale
import time { YearMonth }
import widgets/dialog
import ../../share/drum
import ../../src/draw
import ../../src/rounds { Summary, ThisMonth }
import ./envelopes { Envelopes, Stamp }
import ./wording { month_and_year }

pub view RoundPlate(current: ThisMonth) {
  <div class="card plate">
    <header>
      <hgroup>
        <p class="eyebrow">"This month's round"</p>
        <h1>{month_and_year(current.month)}</h1>
      </hgroup>
      if current.round is some(round) {
        <Stamp round={round}/>
      } else {
        <span class="stamp waiting">"Not drawn yet"</span>
      }
    </header>
    if current.round is some(round) { <Drawn round={round}/> } else { <Undrawn current={current}/> }
  </div>
}

view Drawn(round: Summary) {
  <p>
    "Drawn on {locale.date(round.drawn_on, :long)}, from {round.kitchens} kitchens. "
    if round.logged < round.visits {
      "Any of them could be next, so keep yours ready. Each visitor knows only their own visit, and the coordinator is told nothing."
    } else {
      "Every visit has been made, so the seal is broken and anyone can check the draw."
    }
  </p>
  <div class="row">
    <Envelopes round={round}/>
    <a class="end" href="/rounds/{round.month}">
      if round.logged < round.visits { "See the seal" } else { "See the results" }
    </a>
  </div>
}

view Undrawn(current: ThisMonth) {
  live visits = drum.visits_for(current.kitchens)

  fn draw_round(month: YearMonth) {
    detail = "A round is drawn once, and can't be undone. You won't see which kitchens come out."
    if await dialog.confirm("Draw {month_and_year(month)}?", detail, accept: "Draw and seal") {
      await Server.draw.this_month(month)
    }
  }

  if current.kitchens < drum.fewest_kitchens {
    <p>
      "A draw needs at least {drum.fewest_kitchens} kitchens, and the group has {current.kitchens} so far."
    </p>
    if current.may_draw {
      <div><a class="button primary" href="/people">"Invite members"</a></div>
    }
  } else {
    <p>
      "{current.kitchens} kitchens are in the drum, and {@visits} will be drawn for a surprise visit. "
      if current.may_draw {
        "All that you choose is when."
      } else {
        "The coordinator chooses only when."
      }
    </p>
    if current.may_draw {
      <div>
        <button class="primary" on.click={await draw_round(current.month)}>
          "Draw this round"
        </button>
      </div>
    }
  }
}
