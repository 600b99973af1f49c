// A visitor's instructions, and the forms that end the visit.
import icons { Icon }
import locale
import router
import time { YearMonth }
import widgets/dialog
import widgets/toasts
import ../../src/logbook
import ../../src/visits { Assignment, Briefing }
import ./inspection_form { InspectionForm }
import ./layout { Field, IgnoreEnter, Shell }
import ./wording { month_and_year }

view VisitScreen(month: YearMonth, kitchen_id: Text) at "/visits/{month}/{kitchen_id}" in Shell {
  live briefing = await Server.visits.briefing(month, kitchen_id)
  live assignment = @briefing.assignment
  var is_logging_no_entry = false

  fn withdraw() {
    detail = "The kitchen stays drawn, and another chef will be sent. Please keep it to yourself."
    if await dialog.confirm("Withdraw from this visit?", detail, accept: "Withdraw") {
      await Server.visits.withdraw(month, kitchen_id)
      router.replace("/")
      toasts.show("You've withdrawn from that visit.")
    }
  }

  // The title doesn't name the kitchen, since it would stay in the browser's history.
  <title>"Your visit"</title>
  <header>
    <hgroup>
      <p class="eyebrow">
        <Icon name={icons.eye_off}/>"For your eyes only · {month_and_year(month)}"
      </p>
      <h1>"Visit {@assignment.kitchen.name}"</h1>
    </hgroup>
    <button on.click={@is_logging_no_entry = true}>"I couldn't get in"</button>
    <button on.click={await withdraw()}>"Withdraw from visit"</button>
  </header>
  <Directions assignment={@assignment}/>
  <section>
    <h2>"Inspection sheet"</h2>
    <InspectionForm briefing={@briefing}/>
  </section>
  if @is_logging_no_entry {
    <NoEntryDialog briefing={@briefing} on.close={@is_logging_no_entry = false}/>
  }
}

view Directions(assignment: Assignment) {
  <dl class="card facts">
    <div><dt>"Address"</dt><dd>{assignment.kitchen.address}</dd></div>
    <div><dt>"Ask for"</dt><dd>{assignment.chef}</dd></div>
    <div>
      <dt>
        if assignment.is_overdue { "Was due by" } else { "Go by" }
      </dt>
      <dd class.danger={assignment.is_overdue}>{locale.date(assignment.due_on, :long)}</dd>
    </div>
    if not assignment.kitchen.calling_notes.is_blank() {
      <div><dt>"When and how to call"</dt><dd>{assignment.kitchen.calling_notes}</dd></div>
    }
  </dl>
  <div class="note">
    <p>
      if assignment.has_left {
        "This kitchen has left the group since the draw. If there's nothing to inspect, log that you couldn't get in, so that the round can finish."
      } else if assignment.is_overdue {
        "This visit is late. Unless you log it before the next draw, it will pass to another chef."
      } else {
        "Don't ring ahead. They don't know that you're coming, and nor does the coordinator."
      }
    </p>
  </div>
}

view NoEntryDialog(briefing: Briefing, on.close) {
  live assignment = briefing.assignment

  <dialog.Dialog aria-label="Log that you couldn't get in" on.close={on.close()}>
    // allow(unchecked-edit): It only suggests today's date.
    <form
      on.submit={
        await Server.logbook.log_no_entry(@assignment.month, @assignment.kitchen_id, form)
        router.replace("/")
        toasts.show("The visit is logged.", kind: :success)
      }
    >
      <h2>"Log that you couldn't get in"</h2>
      <p>
        "This ends the visit, and tells the kitchen that it was drawn. If they were only out, try another day instead."
      </p>
      <IgnoreEnter/>
      <Field
        label="Day that you called"
        name="visited_on"
        type="date"
        value={briefing.today}
        required
      />
      <div>
        <label>"What happened" <textarea name="reason" rows="3" required></textarea></label>
      </div>
      <footer>
        <button type="button" on.click={on.close()}>"Cancel"</button>
        <button class="primary">"Log it"</button>
      </footer>
    </form>
  </dialog.Dialog>
}
