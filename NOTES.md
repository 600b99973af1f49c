# Notes

## Rules that must always hold

### Who may see and do what
- **A stranger** can only sign in, or ask for a new password. Nobody joins without an invitation.
- **A member** registers and edits their own kitchen, sees their own odds, and declares their own conflicts. Only they can read a conflict's reason, or take it back. They see who else is in the group, and how many conflicts each has declared.
- **A visitor** sees their own assignments, with each kitchen's address and unfixed findings. They can withdraw from such a visit, or log it, with marks on the findings from visits dated before it. Logging gives them no later right to review those findings.
- **A coordinator** invites and disables members, appoints other coordinators, and presses the button that draws a round. They may run a kitchen too. They can't choose, see, cancel or redraw a sealed visit. One coordinator's word decides who is in the group at a draw, but nothing that they do to accounts bears on a visit before the next one.
- Otherwise, a report and its findings are read only by the kitchen, the visitor who wrote it and the coordinators.
- A kitchen's record of draws is opened only by that kitchen and the coordinators, who see the same.

### The draw
- Every kitchen in the group has at least one lot, however lately it was inspected. It gains lots for each month unvisited and for each finding left unfixed, and in no other way. A finding holds double if it's overdue at the draw, and was due before that round's month began.
- A round is drawn once, by a coordinator, and is never changed or removed. Its visits are to the kitchens that its sealed seed pulls, from a drum that holds every kitchen in the group with its true lots.
- Every member can see who is in a round's drum. The round names as left out each other kitchen that was registered and not disabled at some moment since the draw before, or for the first round, at any moment. That's settled at the draw, so one that leaves for good is named once.
- Until its visit is logged, a drawn kitchen sees nothing that an undrawn one wouldn't, mail included. That goes for a coordinator's kitchen too.
- Each line of a kitchen's record has the lots and the chance that it had at that draw, whatever has happened since, and the tally agrees with the lines.

### Visitors
- Nobody audits their own kitchen, or one that they've declared a conflict with, and nobody is given a visit across a conflict, whichever of the two declared it.
- Nobody audits the person auditing them: two members never hold open visits to each other, and never swap kitchens within a round.
- A visitor loses a visit only by their own act or conflict, or at a draw. No conflict that the kitchen declares takes it from them, even at a later draw. If that conflict still stands when they log the visit, the report says so, without the reason.
- A drawn kitchen stays drawn until its own visitor logs the visit, even if it leaves the group. A withdrawal replaces only that visitor, and every other keeps their visit.
- When a draw leaves a visitor out, their visit, late or not, goes only to a chef who was also in that visit's own round, and never to the coordinator who disabled them. If nobody is left, it waits. Both limits hold however often the visit is passed on, and end at the following draw.

### Reports
- A visit is logged once. Its report and its findings are never changed or removed.
- Nobody signs off a finding in their own kitchen, or across a conflict, whichever of the two declared it, and a sign-off is final.
- A finding is never overdue, or charged double in a draw, before its kitchen has had its full time, or while a fix reported in time waits for review.

### Mail
- No mail about a visit or a finding names the kitchen or the finding, or goes to someone who can't sign in. Someone who is disabled, or has only been invited, can't.
- One event sends a person one mail.
- An outage, a restart or an upgrade never loses a mail about a visit or a finding.

## Other rules that a member would notice

### Kitchens and conflicts
- A member runs at most one kitchen, and is also its visiting chef.
- A kitchen can't take a name that differs from another's only in case, in the kind or amount of space between its words, in which of ' ‘ ’ ʼ is its apostrophe, in compatibility forms such as full-width letters, or in characters that Unicode calls ignorable, such as a soft hyphen or a zero-width space. Nor can a name be made only of spaces and such characters.
  - Nothing else is caught. ´ or `` ` `` for an apostrophe, a dropped space, U+2800, U+0001 and letters from another alphabet that look the same all get through.
- A member can take back their conflict with a kitchen three times in a calendar month. Declaring one is never limited.
- Disabling a member who is already disabled doesn't change who did it, or when.

### Rounds
- A month that's missed is skipped.
- A kitchen that's still waiting for a visit can be drawn again, since leaving it out would tell it so.
- From its draw on, each round but the first shows which kitchens came in since the last round that was drawn.
- While a round is sealed, members see how many of its visits are logged. Once it's finished, they see each kitchen's lots and count of conflicts, who visited whom, how many findings there were, and why any visit was passed on.
  - An inspection with no findings of its own "recorded no new findings", whatever its other answers and its marks, which the round doesn't show.

### Visits
- A visit goes to a chef with the fewest visits to make, and chance decides between equals.
- A visitor has 21 days from being given a visit. A late one can still log it until the next draw, which passes it to another chef.
- Those who withdrew from a visit or ran out of time are asked again only at a draw, and only if nobody else may go.
- A visit is dated between its round's draw and today. A visitor who can't get in logs that instead, and marks nothing. The kitchen goes on counting as unvisited.
- Only its button logs a sheet, or that a visitor couldn't get in. Enter in a field logs nothing and loses nothing.

### Findings
- Sending a fix back never moves its finding's deadline.
- A fault that's found again at a later visit is a second finding, and counts again.
- Each open finding shows its due day and whether it's overdue. A report lists the most severe first.
- A member's own findings, the fixes for them to sign off, the Odds page, the recheck and the coordinators' list share one order: overdue today first, then the most severe, then the oldest by the day of its visit.
- The coordinators' list has every open finding, even in a kitchen that has left. Their home page counts the overdue ones, and a member's counts their own, if any are.
- While nobody who can sign in may review a reported fix, the Findings page tells the kitchen and every coordinator that it needs another coordinator.
- On an inspection sheet, each earlier finding may be marked or left unchecked. The marks take effect when it's logged, and its report keeps them.
  - "Put right" signs the finding off in the visitor's name, whether or not a fix was reported.
  - "Still there" sends back a waiting fix that was reported before the day of the visit, and adds no finding.
  - If the kitchen's conflict with the visitor stands, the marks change nothing, and the report says so.
  - A mark on anything that isn't an open finding, as when it has been signed off meanwhile, is kept and changes nothing. So no reply tells a visitor what was once found.
  - If the visitor moves the visit's date back so that a marked finding leaves the sheet, that mark isn't logged.

### Odds and records
- The Odds page works out the next round as if nothing more were done. The extra lots have their own step, which says which of them a fix reported in time would still avoid.
- A member opens their kitchen's record from Odds. A coordinator opens any from Members, which also lists for them the kitchens that have left.
- A logged visit is on its own round's line at once, however late it was made, and counts its findings whether or not they're fixed. A line that's still sealed shows its lots and chance meanwhile.
- The tally says how many sealed rounds it leaves out. A visitor who couldn't get in counts as a time drawn. "The odds gave" is the sum of the counted lines' unrounded chances, to one decimal place, and a half rounds up.

### Mail
- A chef is mailed when they're given a visit. A mail about that alone, while it waits for the relay, also stands for any more visits that they're given, and joins any later mail to them. It's sent even if the visit has since ended.
- A logged visit mails its kitchen, even if the visitor couldn't get in, and the coordinators too if it has a critical finding. A reported fix mails those who may review it, and one that's sent back mails the kitchen.
- When a finding first becomes overdue, its kitchen and the coordinators are mailed once. That's at the group's midnight, when the server is next up, or when its fix is sent back. Findings that become overdue together share a mail.
- Nothing that happens while a member is disabled is ever mailed to them. A mail that was already waiting for the relay goes once they're enabled.

## Data from earlier releases
- **Any earlier release's data opens in this one,** but not the other way round.
- **A visit that the first release gave to a chef who had been in no drum** stays theirs, as any other visitor's does.
- **A finding from before there were deadlines** has none, so it's never overdue or doubled, but it can be rechecked. A fix that was waiting then counts as reported before any visit.
- **A member who was disabled before it was saved by whom:** their visit is only limited to the chefs of its own round.
- **A kitchen that was disabled before it was saved when:** the first draw after the upgrade names it as left out if it was in the drum before, registered on or after that draw's day, or there was no such draw. So one that such a release enabled and disabled again, leaving no trace, isn't named.
- **A round from before the left-out list was saved** names only the kitchens that were in the drum before it.
- **A mail about a visit that was given up in an outage** is sent after the upgrade. Those were kept for 30 days.
