// The part of an inspection sheet that rechecks the kitchen's earlier findings.
import editing { Draft }
import locale
import time { Date }
import ../../share/checklist { Verdict }
import ../../src/logbook { Mark, Marks }
import ../../src/visits { FindingToRecheck }
import ./badges { Deadline, SeverityBadge }

// The draft has a row only for what has been marked, since others may sign findings off or log new
// ones while the sheet is open.
pub view RecheckFields(
  unfixed: List<FindingToRecheck>,
  visited_on: Date,
  edit marks: Draft<Marks>,
) {
  live earlier = unfixed.filter(finding => finding.urgency.value.found_on < visited_on)
  live others = unfixed.filter(finding => finding.urgency.value.found_on >= visited_on)
  live made = @marks.filter_map(mark => mark.value())

  fn set_mark(finding: FindingToRecheck, verdict: Verdict?) {
    @marks.retain(mark => not (mark.value() is some(it) and is_on(it, finding)))
    if verdict is some(chosen) {
      @marks.add().set(Mark { month: finding.month, question: finding.question, verdict: chosen })
    }
  }

  if not @earlier.is_empty() {
    <div id="recheck">
      <h3>"Still unfixed from earlier visits"</h3>
      <p class="muted">
        "“Put right” signs a finding off in your name. “Still there” sends back a fix that was reported before the day of your visit, and adds no finding. Your marks take effect when you log the visit."
      </p>
      <ul class="list">
        for finding in @earlier key "{finding.month} {finding.question.name}" {
          <li>
            <FindingSummary finding={finding}/>
            <VerdictChoice
              finding={finding}
              verdict={@made.first_where(mark => is_on(mark, finding))?.verdict}
              on.choose={set_mark(finding, value)}
            />
          </li>
        }
      </ul>
    </div>
  }
  if not @others.is_empty() {
    <div id="too-recent">
      <h3>"Unfixed, but too recent to recheck"</h3>
      <p class="muted">"These are from visits on or after the day of yours."</p>
      <ul class="list">
        for finding in @others key "{finding.month} {finding.question.name}" {
          <li><FindingSummary finding={finding}/></li>
        }
      </ul>
    </div>
  }
}

fn is_on(mark: Mark, finding: FindingToRecheck) -> Bool {
  mark.month == finding.month and mark.question == finding.question
}

view FindingSummary(finding: FindingToRecheck) {
  <div class="finding-summary">
    "{finding.question.title}: {finding.note}"
    <small>
      "Found on {locale.date(finding.urgency.value.found_on)} · "
      <Deadline urgency={finding.urgency.value}/>
    </small>
  </div>
  <SeverityBadge severity={finding.urgency.value.severity}/>
}

view VerdictChoice(finding: FindingToRecheck, verdict: Verdict?, on.choose: Verdict?) {
  live title = "{finding.question.title}, {locale.date(finding.urgency.value.found_on)}"
  live choices: List<Verdict?> = [some(:put_right), some(:still_there), none]

  <div class="segmented" role="group" aria-label={@title}>
    for i, choice in @choices key i {
      label = choice?.label else "Unchecked"
      <button
        type="button"
        aria-label="{@title}: {label}"
        aria-pressed={choice == verdict}
        on.click={on.choose(choice)}
      >
        {label}
      </button>
    }
  </div>
}
