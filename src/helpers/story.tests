// One kitchen's findings, followed from the draw to the recheck.
import calls { Seen }
import time { Date }
import server/scenarios { TestClient }
import ../../share/checklist { Grade, Question, Severity, Verdict }
import ../findings { Case, FindingId, Progress }
import ../logbook { Inspection }
import ../odds
import ../state { Mark }
import ./accounts { signed_in }
import ./cast { Chef, april, chefs, day, days_later, inspection, march, rig_visits }

// Ann, Bo and Cy register on 1 March, and that day's draw sends Ann to Bo. The only coordinator is
// "admin".
pub data Story { ann: Chef, bo: Chef, cy: Chef, coordinator: TestClient, today: Date }

pub fn Story.new() -> Story {
  group = chefs(3)
  rig_visits(march, group, [("Ann", "Bo")])
  Story.of(group, march.first_day())
}

pub fn Story.of(group: [Chef], today: Date) -> Story {
  [ann, bo, cy] = group else never
  Story { ann, bo, cy, coordinator: signed_in("admin"), today }
}

// On 10 March Ann logs a visit dated 5 March, with a minor, a major and a critical finding.
pub fn Story.with_three_findings() -> Story {
  var story = Story()
  story.go_to("2027-03-10")
  story.log_march([(:cooking, :minor), (:dates, :major), (:pests, :critical)])
  story
}

// Bo reports the major's fix on the day that it's due, and April's draw sends Cy to him.
pub fn Story.before_the_recheck() -> Story {
  var story = Story.with_three_findings()
  story.go_to("2027-03-24")
  story.report_fix(:dates)
  story.go_to("2027-04-01")
  rig_visits(april, story.group(), [("Cy", "Bo")], lots: [1, 12, 1])
  story
}

// Ann's visit from March's round is still to be made when April's sends Cy to Bo too. She makes it
// on 3 April, and finds pests.
pub fn Story.with_two_visitors() -> Story {
  group = days_later(20, chefs(3))
  rig_visits(march, group, [("Ann", "Bo")])
  var story = Story.of(group, day("2027-03-21"))
  story.go_to("2027-04-01")
  rig_visits(april, story.group(), [("Cy", "Bo")])
  story.go_to("2027-04-05")
  found = Inspection { ..inspection([(:pests, :major)]), visited_on: day("2027-04-03") }
  story.ann.client.send(Server.logbook.log_inspection(march, story.bo.id, found))
  story
}

pub fn Story.group(self) -> List<Chef> { [copy @ann, copy @bo, copy @cy] }

pub fn Story.go_to(edit self, date: Str) {
  self = Story.of(days_later(time.days_between(@today, day(date)), @group()), day(date))
}

pub fn Story.log_march(self, found: [(Question, Grade)]) {
  sheet = Inspection { ..inspection(found), visited_on: day("2027-03-05") }
  @ann.client.send(Server.logbook.log_inspection(march, @bo.id, sheet))
}

pub fn Story.report_fix(self, question: Question) {
  @bo.client.send(Server.findings.report_fix(@finding(question), "Done"))
}

pub fn Story.sign_off(self, question: Question) {
  @ann.client.send(Server.findings.sign_off(@waiting_fix(question)))
}

pub fn Story.send_back(self, question: Question) {
  @ann.client.send(Server.findings.send_back(@waiting_fix(question), "Not enough"))
}

pub fn Story.waiting_fix(self, question: Question) -> Seen<Case> {
  Seen.of(Case { id: @finding(question), progress: :reported("Done") })
}

fn Story.finding(self, question: Question) -> FindingId {
  FindingId { month: march, kitchen_id: @bo.id, question }
}

pub fn Story.overdue(self) -> List<Severity> {
  own = @bo.client.send(Server.findings.to_do()).own.map(it => it.urgency.value)
  own.filter(it => it.is_overdue).map(it => it.severity)
}

// Bo's lots for the next round.
pub fn Story.lots(self) -> Int? { @bo.client.send(Server.odds.mine())?.next.lots }

// ## April's recheck

// Ten passes, with these marks on March's findings.
pub fn marked_sheet(visited_on: Str, marks: [(Question, Verdict)]) -> Inspection {
  Inspection {
    ..inspection([]),
    visited_on: day(visited_on),
    marks: marks.map(((question, verdict)) => Mark { month: march, question, verdict }),
  }
}

pub fn Story.log_april(self, visited_on: Str, marks: [(Question, Verdict)]) {
  @cy.client.send(Server.logbook.log_inspection(april, @bo.id, marked_sheet(visited_on, marks)))
}

// Of March's critical, major and minor findings.
pub fn Story.progress(self) -> List<Progress> {
  @bo.client.send(Server.logbook.report(march, @bo.id)).findings.map(it => it.case.progress)
}

pub const sent_back_by_cy: Progress =
  :sent_back("Done", "Cy", "It was still there at a later visit.")
