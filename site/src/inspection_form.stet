// The checklist that a visitor fills in. It's kept on their device until it's logged, since a
// kitchen is a poor place for a signal.
import drafts
import editing { Draft }
import router
import widgets/toasts
import ../../share/checklist { Grade, Question, Severity }
import ../../src/logbook { Answer, Inspection }
import ../../src/visits { Briefing }
import ./badges { SeverityBadge }
import ./layout { Field, IgnoreEnter }
import ./recheck_fields { RecheckFields }

pub view InspectionForm(briefing: Briefing) {
  live assignment = briefing.assignment
  var draft = Draft<Inspection>.blank().preset((edit sheet) => {
    sheet.visited_on.set(briefing.today)
    for question in Question.all { sheet.answers.add().question.set(question) }
  })

  live grades = @draft.answers.filter_map(answer => answer.grade.value())
  live severities = @grades.filter_map(grade => grade.severity)
  live unanswered =
    @draft.answers.first_where(answer => answer.grade.value() is none)?.question.value()

  <form
    class="sheet"
    edits={edit @draft}
    key={1}
    on.submit={
      await Server.logbook.log_inspection(@assignment.month, @assignment.kitchen_id, form)
      router.replace("/")
      toasts.show("The visit is logged. The kitchen can now read your report.", kind: :success)
    }
  >
    <IgnoreEnter/>
    <RecheckFields
      unfixed={briefing.unfixed}
      visited_on={@draft.visited_on.value() else briefing.today}
      marks={edit @draft.marks}
    />
    <ul class="legend">
      for severity in Severity.all key severity {
        <li><SeverityBadge severity={severity}/>{severity.meaning}</li>
      }
    </ul>
    <ol class="procedure compact">
      for i, question in Question.all key question {
        <AnswerFields question={question} answer={edit @draft.answers[i]}/>
      }
    </ol>
    <div class="closing">
      <Field label="Day of the visit" type="date" value={edit @draft.visited_on} required/>
      <div>
        <label>
          "Anything else to say" <textarea rows="2" value={edit @draft.summary}></textarea>
        </label>
      </div>
    </div>
    <drafts.Autosave name="inspection"/>
    <footer>
      <output>
        "{@grades.size} of {Question.all.size} answered, with {@severities.size.with_noun("finding", "findings")}. "
        if @unanswered is some(question) {
          "Next: {question.title}."
        } else {
          "A report can't be changed once it's logged."
        }
      </output>
      <button class="primary" disabled={@unanswered is not none}>"Log this visit"</button>
    </footer>
  </form>
}

view AnswerFields(question: Question, edit answer: Draft<Answer>) {
  live is_finding = @answer.grade.value()?.severity is not none

  <li>
    <fieldset aria-label={question.title}>
      <div><strong>{question.title}</strong> <p class="muted">{question.prompt}</p></div>
      <div class="grades">
        for grade in Grade.all key grade {
          <label class="grade-{grade.name}">
            <input
              type="radio"
              aria-label="{question.title}: {grade.label}"
              value={grade.name}
              checked={edit @answer.grade}
            />
            {grade.label}
          </label>
        }
      </div>

      // A note that's too long stays in sight whatever the grade, since it holds up the sheet.
      if @is_finding or @answer.note.value() is none {
        <Field
          label="What did you find?"
          aria-label="{question.title}: what did you find?"
          value={edit @answer.note}
          required
        />
      }
    </fieldset>
  </li>
}
