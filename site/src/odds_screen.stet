// A member's odds, worked through as a procedure in a workshop manual.
import locale
import ../../share/checklist { Severity }
import ../../share/drum
import ../../src/odds { CountedFinding, Odds, Worksheet }
import ./badges { Deadline, SeverityBadge }
import ./layout { Shell }
import ./wording { lot_count, month_and_year, percent }

view OddsScreen() at "/odds" in Shell {
  live worksheet = await Server.odds.mine()

  <title>"Your odds"</title>
  if @worksheet is some(sheet) {
    <header>
      <hgroup>
        <p class="eyebrow">"Procedure · {month_and_year(sheet.next.month)} round"</p>
        <h1>"Working out your odds"</h1>
        <p>
          "Tools required: none. These figures suppose that nothing more is done, and they're fixed when the round is drawn."
        </p>
      </hgroup>
      <a class="button" href="/members/{sheet.kitchen_id}">"Your record of draws"</a>
    </header>
    <ol class="procedure">
      <CountingSteps sheet={sheet}/>
      <DoublingStep sheet={sheet}/>
      <DrumStep sheet={sheet}/>
      <ChanceSteps odds={sheet.next}/>
    </ol>
    <Remarks sheet={sheet}/>
  } else {
    <h1>"Your odds"</h1>
    <p class="empty">
      "You'll have odds once you've " <a href="/kitchen">"registered a kitchen"</a> "."
    </p>
  }
}

view Step(title: Str, result: Str, children: view()) {
  <li>
    <div class="stack"><h2>{title}</h2> children()</div>
    <output>{result}</output>
  </li>
}

view CountingSteps(sheet: Worksheet) {
  live rates = Severity.all.map(severity => "{severity.lots} if {severity.name}")

  <Step title="Start with one lot" result="1">
    <p>"Every kitchen keeps this one, however lately it was inspected."</p>
  </Step>
  <Step title="Add one for each whole month unvisited" result="+ {sheet.months_unvisited}">
    <p>
      if sheet.last_inspected_on is some(day) {
        "You were last inspected on {locale.date(day, :long)}. "
      } else {
        "You haven't been inspected since you joined, on {locale.date(sheet.joined_on, :long)}. "
      }
      "Count the whole months between then and {month_and_year(sheet.next.month)}."
    </p>
  </Step>
  <Step title="Add lots for each finding left unfixed" result="+ {lots_for(sheet.unfixed)}">
    <p>"Add {locale.list(@rates)}. A finding counts until its fix is signed off."</p>
    if sheet.unfixed.is_empty() { <p class="muted">"You have none."</p> }
    for i, finding in sheet.unfixed key i {
      <FindingLine finding={finding}>
        <Deadline urgency={finding.urgency.value}/>
      </FindingLine>
    }
  </Step>
}

view DoublingStep(sheet: Worksheet) {
  live doubled = sheet.unfixed.filter(finding => finding.is_doubled)
  live avoidable = lots_for(@doubled.filter(finding => not finding.urgency.value.is_overdue))

  <Step title="Add them again for each overdue finding" result="+ {lots_for(@doubled)}">
    <p>
      "A finding holds double if it's overdue at the draw, and was due before {month_and_year(sheet.next.month)} began. It isn't overdue while a fix that was reported in time waits for review."
    </p>
    if @doubled.is_empty() { <p class="muted">"You have no extra lots."</p> }
    for i, finding in @doubled key i {
      <FindingLine finding={finding}>
        if finding.urgency.value.due_on is some(day) and not finding.urgency.value.is_overdue {
          "Report a fix by {locale.date(day)} to avoid this"
        } else {
          "Already overdue, so only a sign-off avoids this"
        }
      </FindingLine>
    }
    if @avoidable > 0 {
      <p>"Fixes reported in time would still avoid {@avoidable} of these."</p>
    }
  </Step>
}

view FindingLine(finding: CountedFinding, children: view()) {
  live urgency = finding.urgency.value

  <p class="counted-finding">
    <SeverityBadge severity={@urgency.severity}/>
    <span>
      "{finding.question.title}, {locale.date(@urgency.found_on)}" <small>children()</small>
    </span>
    <b>"+{@urgency.severity.lots}"</b>
  </p>
}

fn lots_for(findings: [CountedFinding]) -> Int {
  findings.sum(finding => Int(finding.urgency.value.severity.lots))
}

view DrumStep(sheet: Worksheet) {
  live odds = sheet.next

  <Step title="Put your lots in the drum" result="{@odds.lots} of {@odds.total}">
    <p>
      "You hold {lot_count(@odds.lots)}. With everyone else's, the drum holds {@odds.total} (see Fig. 1)."
    </p>
    <figure>
      <div class="lots" role="img" aria-label="{@odds.lots} of {@odds.total} lots are yours">
        <i class="base"></i>
        for i in 0..sheet.months_unvisited key i { <i class="month"></i> }
        for i in 0..lots_for(sheet.unfixed) key i { <i class="unfixed"></i> }
        for i in 0..lots_for(sheet.unfixed.filter(it => it.is_doubled)) key i {
          <i class="extra"></i>
        }
        for i in @odds.lots..@odds.total key i { <i class="other"></i> }
      </div>
      <figcaption>
        <b>"Fig. 1"</b>
        <span><i class="base"></i>"Your first lot"</span>
        <span><i class="month"></i>"Months unvisited"</span>
        <span><i class="unfixed"></i>"Findings"</span>
        <span><i class="extra"></i>"Extra if overdue"</span>
        <span><i class="other"></i>"Other kitchens"</span>
      </figcaption>
    </figure>
  </Step>
}

view ChanceSteps(odds: Odds) {
  if odds.chance is some(chance) {
    <Step title="Pull one lot" result={percent(F64(odds.lots) / F64(odds.total))}>
      <p>
        "Each is as likely as any other, so your chance on the first pull is {odds.lots} ÷ {odds.total}."
      </p>
    </Step>
    <Step title="Repeat until one kitchen in three is out" result={percent(chance)}>
      <p>
        "For {odds.kitchens} kitchens, that's {odds.visits.with_noun("pull", "pulls")} in all. Take a drawn kitchen's other lots out of the drum each time. Adding up every way that the pulls could go gives "
        <strong>"your chance of a visit"</strong>
        "."
      </p>
    </Step>
  } else {
    <Step title="Wait for more kitchens" result="No draw">
      <p>"A draw needs at least {drum.fewest_kitchens}."</p>
    </Step>
  }
}

view Remarks(sheet: Worksheet) {
  if not sheet.unfixed.is_empty() and sheet.if_all_fixed.chance is some(chance) {
    <div class="note">
      <p>
        <b class="eyebrow">"Adjustment"</b>
        "With every finding fixed, you'd hold {lot_count(sheet.if_all_fixed.lots)}, and your chance would be {percent(chance)}."
      </p>
      <a class="button" href="/findings">"Go to your findings"</a>
    </div>
  }
  if sheet.this_month is some(odds) and odds.chance is some(chance) {
    <div class="note">
      <p>
        <b class="eyebrow">"Note"</b>
        "In the {month_and_year(odds.month)} draw you held {odds.lots} of {odds.total} lots, a chance of {percent(chance)}. Until a visit is logged, this page reads the same whether or not you were drawn."
      </p>
    </div>
  }
}
