// One finding, what has been done about it, and whatever this member may do next.
import calls
import locale
import widgets/toasts
import ../../src/findings { Case, FindingCard, FindingId, Progress }
import ./badges { Deadline, SeverityBadge }
import ./layout { Field }
import ./wording { lot_count }

pub view FindingList(cards: List<FindingCard>) {
  <div class="stack" tabindex="-1">
    for card in cards
        key "{card.case.id.month} {card.case.id.kitchen_id} {card.case.id.question.name}" {
      <FindingView card={card}/>
    }
  </div>
}

view FindingView(card: FindingCard) {
  live id = card.case.id
  live urgency = card.urgency.value

  <article class="card finding" tabindex="-1">
    <header>
      <h3>{@id.question.title}</h3>
      <SeverityBadge severity={@urgency.severity}/>
      if card.case.progress is :signed_off(_, _) {
        <span class="cost success">"Fixed"</span>
      } else {
        <span class="cost">"+{lot_count(@urgency.severity.lots)}"</span>
      }
    </header>
    <p>{card.note}</p>
    <p class="muted">
      "{card.kitchen} · found by {card.found_by} on {locale.date(@urgency.found_on)}"
    </p>
    if card.case.progress is not :signed_off(_, _) {
      <p>
        <Deadline urgency={@urgency}/>
        if card.doubles_in is some(round) {
          <span class="muted doubling">
            " · As things stand, it doubles to {lot_count(2 * @urgency.severity.lots)} in {locale.month_name(round.month)}."
          </span>
        }
      </p>
    }
    <FixSoFar progress={card.case.progress}/>
    if card.may_report_fix { <FixForm id={@id}/> }
    if card.may_review { <ReviewButtons case={card.case}/> }
  </article>
}

view FixSoFar(progress: Progress) {
  match progress {
    :unfixed => {}
    :reported(note) => <blockquote>
      <p>{note}</p><small>"Waiting to be signed off"</small>
    </blockquote>
    :sent_back(note, reviewer, reason) => <blockquote>
      <p>{note}</p><small class="danger">"Sent back by {reviewer}: {reason}"</small>
    </blockquote>
    :signed_off(note, reviewer) => <blockquote>
      <p>{note else "It was found put right at a later visit."}</p>
      <small>"Signed off by {reviewer}"</small>
    </blockquote>
  }
}

view FixForm(id: FindingId) {
  <form class="reply" on.submit={await Server.findings.report_fix(id, form)}>
    <Field
      label="What have you done about it?"
      aria-label="{id.question.title}: what have you done about it?"
      name="note"
      required
      autocomplete="off"
    />
    <button aria-label="Report the fix for {id.question.title}">"Report the fix"</button>
  </form>
}

view ReviewButtons(case: Case) {
  live decision = calls.deciding_on(case)
  live title = case.id.question.title
  var is_sending_back = false

  if @is_sending_back {
    <form class="reply" on.submit={await Server.findings.send_back(@decision.seen, form)}>
      <Field label="What's still wrong?" name="reason" required autocomplete="off" autofocus/>
      <button>"Send it back"</button>
      <button type="button" class="ghost" on.click={@is_sending_back = false}>"Cancel"</button>
    </form>
  } else {
    <div class="row">
      <button
        class="primary"
        aria-label="Sign off {@title}"
        on.click={
          await Server.findings.sign_off(@decision.seen)
          toasts.show("The fix is signed off.", kind: :success)
        }
      >
        "Sign off"
      </button>
      <button aria-label="Send back {@title}" on.click={@is_sending_back = true}>
        "Send back"
      </button>
    </div>
  }
}
