// Every round that has been drawn.
import locale
import ../../src/archive
import ./envelopes { Envelopes, Stamp }
import ./layout { Shell }
import ./wording { month_and_year }

view RoundsScreen() at "/rounds" in Shell {
  live rounds = await Server.archive.list()

  <title>"Rounds"</title>
  <hgroup>
    <h1>"Rounds"</h1>
    <p>
      "A round stays sealed until its last visit is logged. Then everyone can see and check it."
    </p>
  </hgroup>
  if @rounds.is_empty() { <p class="empty">"No round has been drawn yet."</p> }
  <div class="stack">
    for round in @rounds {
      <a class="card round" href="/rounds/{round.month}" aria-label={month_and_year(round.month)}>
        <div>
          <h2>{month_and_year(round.month)}</h2>
          <p class="muted">
            "Drawn on {locale.date(round.drawn_on, :month_and_day)}, from {round.kitchens} kitchens"
          </p>
        </div>
        <Envelopes round={round}/>
        <Stamp round={round}/>
      </a>
    }
  </div>
}
