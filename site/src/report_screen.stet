// The report of one visit.
import locale
import time { YearMonth }
import ../../src/logbook { Answer, Mark }
import ./badges { SeverityBadge }
import ./finding_card { FindingList }
import ./layout { Shell }
import ./wording { month_and_year }

view ReportScreen(month: YearMonth, kitchen_id: Text) at "/findings/{month}/{kitchen_id}" in Shell {
  live report = await Server.logbook.report(month, kitchen_id)

  <title>"Report on {@report.kitchen}"</title>
  <hgroup>
    <p class="eyebrow">"Report · {month_and_year(month)} round"</p>
    <h1>{@report.kitchen}</h1>
    <p>"{@report.visitor} called on {locale.date(@report.visited_on, :long)}."</p>
  </hgroup>
  if @report.was_opposed {
    <div class="note"><p>"The kitchen had declared a conflict with its visitor."</p></div>
  }
  if not @report.summary.is_blank() { <blockquote><p>{@report.summary}</p></blockquote> }
  match @report.outcome {
    :no_entry => <div class="note">
      <p>"The kitchen couldn't be inspected, so it still counts as unvisited."</p>
    </div>
    :inspected(answers) => {
      <section>
        <h2>"Findings"</h2>
        if @report.findings.is_empty() {
          <p class="empty">
            if @report.marks.any(mark => mark.verdict is :still_there) {
              "Nothing new was found wrong."
            } else {
              "Nothing was found wrong."
            }
          </p>
        }
        <FindingList cards={@report.findings}/>
      </section>
      if not @report.marks.is_empty() {
        <Marks marks={@report.marks} was_opposed={@report.was_opposed}/>
      }
      <section>
        <h2>"Inspection sheet"</h2>
        <ul class="list answers">
          for answer in answers { <AnswerRow answer={answer}/> }
        </ul>
      </section>
    }
  }
}

view Marks(marks: List<Mark>, was_opposed: Bool) {
  <section id="marks">
    <h2>"Earlier findings rechecked"</h2>
    if was_opposed {
      <div class="note">
        <p>"These marks changed nothing, because of the kitchen's conflict with its visitor."</p>
      </div>
    }
    <ul class="list">
      for i, mark in marks key i {
        <li>
          <div>
            {mark.question.title} <small>"From the {month_and_year(mark.month)} round"</small>
          </div>
          <span
            class="badge"
            class.success={mark.verdict is :put_right}
            class.danger={mark.verdict is :still_there}
          >
            {mark.verdict.label}
          </span>
        </li>
      }
    </ul>
  </section>
}

view AnswerRow(answer: Answer) {
  <li>
    <div>{answer.question.title} <small>{answer.question.prompt}</small></div>
    if answer.grade.severity is some(severity) {
      <SeverityBadge severity={severity}/>
    } else {
      <span class="badge" class.success={answer.grade is :pass}>{answer.grade.label}</span>
    }
  </li>
}
