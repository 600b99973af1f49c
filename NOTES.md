# Notes

## Open questions
- **Should the first draw after the upgrade name every kitchen that an earlier release disabled?** Those releases didn't save when, so a kitchen that one enabled and disabled again since the last draw can't be told from one that left long ago. For now neither is named, since a kitchen that leaves for good is named only once.

## Rules that must always hold

### Who may see and do what
- **A stranger** can only sign in, or ask for a new password. Nobody joins without an invitation.
- **A member** registers and edits their own kitchen, declares their own conflicts, and sees their own odds. They see who else is in the group, and how many conflicts each has declared.
- **A visitor** sees their own assignments, with each kitchen's address and unfixed findings. They can log such a visit, with marks on the findings from visits dated before it, or withdraw from it. Logging gives them no later right to review those findings.
- **A coordinator** invites and disables members, appoints other coordinators, and presses the button that draws a round. They may run a kitchen too. They can't choose, see, cancel or redraw a sealed visit. One coordinator's word decides who is in the group at a draw, which every member can see, but nothing that they do to accounts bears on a visit before the next one.
- A report and its findings are read only by the kitchen, the visitor who wrote it and the coordinators. A later visitor sees what's still unfixed.
- A kitchen's record of draws is opened only by that kitchen and the coordinators, who see the same.
- Only the member who declared a conflict can read its reason, or take it back.

### The draw
- Every kitchen in the group has at least one lot, however lately it was inspected.
- A kitchen gains lots for each month unvisited and for each finding left unfixed, and in no other way. A finding holds double if it's overdue at the draw, and was due before that round's month began.
- A round is drawn once, by a coordinator, and is never changed or removed.
- A round's visits are to the kitchens that its sealed seed pulls, from a drum that holds every kitchen in the group with its true lots.
- A kitchen that's been in the group since the last draw is either in the round's drum or named as left out.
- Until its visit is logged, a drawn kitchen sees nothing that an undrawn one wouldn't, mail included. That goes for a coordinator's kitchen too.
- A line of a kitchen's record has the lots and the chance that it had at that draw, whatever has happened since.
- A record's tally agrees with the lines below it.

### Visitors
- Nobody audits their own kitchen.
- Nobody audits a kitchen that they've declared a conflict with, and nobody is given a visit across a conflict, whichever of the two declared it.
- A visitor loses a visit only by their own act or conflict, or at a draw, whichever release gave it to them.
- No conflict that a kitchen declares takes the visit to it from the chef who holds it, even at a later draw. If it still stands when they log the visit, the report says so, without the reason.
- Nobody audits the person auditing them: two members never hold open visits to each other, and never swap kitchens within a round.
- When a visitor withdraws, only the visitor is replaced. The kitchen stays drawn, and every other visitor keeps their visit.
- When a draw leaves a visitor out, their visit, late or not, goes only to a chef who was also in that visit's own round, and never to the coordinator who disabled them. If nobody is left, it waits. Both limits hold however often the visit is passed on, and end at the following draw.
- A drawn kitchen stays drawn until its own visitor logs the visit.

### Reports
- A visit is logged once, and its report is never changed or removed.
- A finding is never removed or reworded.
- Nobody signs off a finding in their own kitchen, or across a conflict, and a sign-off is final.
- A finding is never overdue, or charged double in a draw, before its kitchen has had its full time, or while a fix reported in time waits for review.

### Mail
- No mail about a visit or a finding names the kitchen or the finding, or goes to someone who can't sign in.
- One event sends a person one mail.
- An outage or a restart never loses a mail about a visit or a finding.

## Other rules that a member would notice
- Each member runs one kitchen, and each kitchen has one member, who is also its visiting chef.
- A draw needs three kitchens, and can only be made in its own month. A month that's missed is skipped.
- A visitor has 21 days. A late one can still log the visit until the next draw, which passes it to another chef. If nobody else can go they may be given it afresh, but not across a conflict.
- A visit goes to a chef with the fewest visits to make, and chance decides between equals.
- While a kitchen waits for its visit, its chef isn't sent to anyone who has held that visit, even if they've since lost it.
- A visitor who withdraws, or declares a conflict with the kitchen, is replaced at once.
- A visit that nobody may make waits, and gets a visitor as soon as somebody may go. Those who withdrew from it are asked again at the next draw.
- A visit never lapses, so its round stays sealed for as long as it takes. Coordinators are warned of a kitchen that has a conflict with every other.
- A kitchen that's still waiting for a visit can be drawn again, since leaving it out would tell it so.
- Visits go only to chefs whose kitchens were in the latest drum. So a new member makes none until they've been in a draw, apart from one that the first release had already given them.
- A disabled member's assignments go to others at the next draw. Until then one that's passed on may still fall to them, with no mail, since otherwise disabling could steer it. A visit to their kitchen stands.
- Disabling a member who is already disabled doesn't change who did it. Earlier releases didn't save who did, so for a member whom one of those disabled, only the limit to the visit's own round applies.
- A member can take back their conflict with a kitchen three times in a calendar month. Declaring one is never limited.
- A kitchen can't take another's name, even with different case, spacing, apostrophes or invisible characters. Letters from another alphabet that look the same aren't caught.
- A visit is dated between its round's draw and today. A visitor who can't get in logs that instead, and the kitchen goes on counting as unvisited.
- Only its button logs a sheet, or that a visitor couldn't get in. Enter in a field logs nothing and loses nothing.
- A fix is signed off by the visitor who found the fault, or by a coordinator, unless there's a conflict between them and that kitchen, whichever declared it. The finding counts until then, or until a later visitor marks it put right.
- A critical finding is due 2 days after the day that its visit is logged, a major one 14, and a minor one 28. After that day it's overdue until it's signed off, except while a fix that was reported by that day is waiting for review. Sending a fix back never moves the deadline.
- A finding that was logged before there were deadlines has none, so it's never overdue or doubled, but it can be rechecked. A fix that was waiting then counts as reported before any visit.
- Each open finding shows its due day and whether it's overdue, and a report lists the most severe first.
- The Odds page works out the next round as if nothing more were done. The extra lots have their own step, which says which of them a fix reported in time would still avoid.
- The coordinators' Findings page lists every open finding, even in a kitchen that has left. Their home page counts the overdue ones, and a member's counts their own, if any are.
- That list, a member's own findings, the fixes for them to sign off, the Odds page and the recheck share one order: overdue today first, then the most severe, then the oldest by the day of its visit.
- An inspection sheet lists the kitchen's open findings from visits dated before it. Each may be marked or left unchecked. The marks take effect when it's logged, and its report keeps them. A visitor who couldn't get in marks nothing.
  - "Put right" signs the finding off in the visitor's name, whether or not a fix was reported.
  - "Still there" sends back a waiting fix that was reported before the day of the visit, and adds no finding.
  - If the kitchen's conflict with the visitor stands, the marks change nothing, and the report says so.
  - A mark on anything that isn't an open finding, as when it has been signed off meanwhile, is kept and changes nothing. So no reply tells a visitor what was once found.
  - If the visitor moves the visit's date back so that a marked finding leaves the sheet, that mark isn't logged.
- While nobody who can sign in may review a reported fix, the Findings page tells the kitchen and every coordinator that it needs another coordinator. Someone who is disabled, or has only been invited, can't sign in.
- A fault that's found again at a later visit is a second finding, and counts again.
- From its draw on, each round but the first shows which kitchens came in since the last round that was drawn.
- Every round names as left out each kitchen that isn't in its drum, but was registered and not disabled at some moment since the draw before, or for the first round, at any moment. That's settled at the draw, so one that leaves for good is named once.
  - A round that an earlier release drew names only those that were in the drum before it.
  - Earlier releases didn't save when a kitchen was disabled. The first draw after the upgrade names such a kitchen if it was in the drum before, registered on or after that draw's day, or there was no such draw.
- While a round is sealed, members see which kitchens are in it, and how many of its visits are logged. Once it's finished, they see each kitchen's lots and count of conflicts, who visited whom, how many findings there were, and why any visit was passed on.
  - An inspection with no findings of its own "recorded no new findings", whatever its other answers and its marks, which the round doesn't show.
- A kitchen's record has a line for each round that it was in, newest first, with its lots, the drum's total, its chance and how it went. A member opens theirs from Odds, and a coordinator any from Members, which also lists for them the kitchens that have left.
  - A logged visit is on its own round's line at once, however late it was made, with the number of findings in its report, fixed or not.
  - Any other line says "Still sealed" until the round's last visit is logged, and only then "Not drawn". Its lots and chance show meanwhile, to the coordinators too.
  - The tally never counts a sealed round, and says so. A visitor who couldn't get in counts as a time drawn. "The odds gave" is the sum of those lines' unrounded chances, to one decimal place, and a half rounds up.
- A new kitchen's months unvisited are counted from the day that it was registered.
- A chef is mailed when they're given a visit, but the mail doesn't say where.
  - One that's waiting for the relay also stands for any more visits that they're given meanwhile, and is sent even if the visit has since ended.
  - One that an earlier release gave up in an outage is sent after the upgrade. Those were kept for 30 days.
- Nothing that happens while a member is disabled is ever mailed to them. A mail that was already waiting for the relay goes once they're enabled.
- A logged visit mails its kitchen, even if the visitor couldn't get in, and the coordinators too if it has a critical finding. A reported fix mails those who may review it, and one that's sent back mails the kitchen.
- When a finding first becomes overdue, its kitchen and the coordinators are mailed once. That's at the group's midnight, when the server is next up, or when its fix is sent back. Findings that become overdue together share a mail.
