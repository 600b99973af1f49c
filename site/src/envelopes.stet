// A round's visits, drawn as envelopes. They're all alike, so they say only how many are logged.
import icons { Icon }
import ../../src/rounds { Summary }

pub view Envelopes(round: Summary) {
  <div class="envelopes">
    for number in 0..round.visits key number {
      is_logged = number < round.logged
      <span class.opened={is_logged}>
        <Icon name={if is_logged { icons.mail_open } else { icons.mail }}/>
      </span>
    }
    <p>"{round.logged} of {round.visits.with_noun("visit", "visits")} logged"</p>
  </div>
}

pub view Stamp(round: Summary) {
  if round.logged < round.visits {
    <span class="stamp">"Sealed"</span>
  } else {
    <span class="stamp finished">"Finished"</span>
  }
}
