# Reviews

## 9 January 2027, at fd43075
I found three small bugs. None changes a draw, loses a report or gives away a sealed visit.

### What I tried
- **The built server, with 300 kitchens and a local mail relay.** A stranger and a member on others' routes, eight presses of the draw at once, and a kill just after it. All 100 visitors withdrew, and their replacements each sent a sheet of the longest notes three times. Two coordinators demoted each other at once, and the relay refused ten addresses. I replayed the seal and the pulls by a separate script. All were right. The draw took 0.6 s, and no query that I timed took over 20 ms.
- **Scenes, through the page.** Two sheets at once, and a sheet left overnight, offline, through a sign-out, and in a browser that its kitchen then used. Pages left open over a month's end, a record of 130 rounds, odd names and mail outages. I looked at a finished round of 30 kitchens, Members, and a record on a phone.
- **Not tried:** whether the time that a reply takes tells a kitchen anything, and data from an earlier release.

### Bugs, worst first
1. **A chef is never mailed about their visit if the relay is down for four days.**
   - Input: with three kitchens, the relay goes down, and March is drawn. The relay comes back 96 hours later.
   - Right: the visitor then gets one mail. NOTES.md says "A chef is mailed when they're given a visit", with no exception for an outage, and mail about a finding does outlast one of four days. Their 21 days are running.
   - Seen: no mail in the next 24 hours, with or without a restart. After 70 hours down, it does arrive.
2. **A kitchen can take another's name, or have a blank one.**
   - Input: Ann has registered `Ann's Kitchen`. Others register `Ann´s Kitchen` (U+00B4, often typed for an apostrophe), ``Ann`s Kitchen``, `Ann'sKitchen`, `Ann's Kitchen` followed by U+2800 or U+0001, and U+2800 alone.
   - Right: each is refused. NOTES.md says that a kitchen can't take another's name "even with different case, spacing, apostrophes or invisible characters", and the form asks for "a name that can be seen".
   - Seen: all are accepted. With U+2800, Members shows two rows that both read "Ann's Kitchen", and one with no kitchen name.
3. **The Odds page can give two figures for one chance.**
   - Input: Ann, Bo and Cy register on 1 March. March's visit to Bo is logged on the 5th with a minor, a major and a critical finding. He reports all three fixes that day, and nobody reviews them. No other round is drawn. Ann opens Odds on 1 June, and holds 3 of 16 lots.
   - Right: there's one pull, so "Pull one lot" and her chance of a visit are the same 18.75%, and should both read 18.8%.
   - Seen: 18.8% for the pull, and then 18.7% for the visit. Once June is drawn, her record says "3 of 16" and 18.7% too.

### For the owner to decide
I saw each of these. README.md or NOTES.md allows them, or is silent, but they could hurt a member.
- **A coordinator can keep a kitchen out of every draw, with no round saying so.** Disable Di just for March's draw, and again for April's. April's page says "No kitchen came in or was left out since March 2027", while Members says "4 kitchens are in the draw". Only comparing the drum's names with Members shows it. README.md points members to the left-out list, which has only those who were in the round before.
- **A coordinator can collect every sealed visit.** With six members left out of two draws running, three spare accounts held both of March's visits.
- **A kitchen can choose its visitor.** In a group of six, Bo declared conflicts with four chefs, and got the fifth.
- **A kitchen can avoid visits for good, and freeze everyone's tally.** Bo declared a conflict with both other chefs, and his March visitor ran out of time. He was drawn in April and May too, and nobody was sent. Ann's record had three sealed lines and no tally.
- **In a small group, a kitchen can know that it's drawn.** With three kitchens and a conflict between Ann and Cy, Bo has no visit to make just when he's the one drawn.
- **A kitchen can hold off a critical deadline.** A fix of "Done", reported on 10 March, kept the finding from being overdue on 1 July. Conflicts had left nobody to review it.
- **A chef can hold a visit with no mail.** One that fell to Cy during an hour that he was disabled stayed his once he was enabled, and he wasn't told.
- **A report can say "Still there" of a fault that was never found.** A visitor who calls the server directly can mark pests on an earlier round that had no findings. The kitchen's report shows it, and can't be changed.
- **A mark tells the earlier finder of a visit in a sealed round.** Ann's March report said "Signed off by Cy" while April was sealed.
- **A visitor can date a visit before they were given it.** Cy got March's visit on 20 April, and logged it as made on 1 March. The kitchen's months unvisited count from that date.
- **The Conflicts page doesn't offer a kitchen that has left,** though a visit to it stands and can still be passed on.
- **A sheet that's reopened on a later day looks empty.** It says "0 of 10 answered". The answers are quoted below the last field, and "Continue here" does bring them back. On the same day they come back by themselves.

## 9 January 2027, a second review, at 15d58ce
I looked where the first review didn't, and found four bugs. One takes a visit from its visitor, but only in data from the first release. The other three are in what the screens say. None changes a draw or gives away a sealed visit.

### What I tried
- **Data from earlier releases.** I built 87953ec, 3a773f4 and 649db3e, left each killed in a half-logged round of 12 kitchens, and finished the round on this build. Visits, conflicts, lots and reports carried over, apart from bug 1. A mail that 87953ec had queued arrived too.
- **Timing.** I timed six kitchens in each of two rounds, as they listed their visits and took back conflicts that held up any visit to them. I couldn't tell the drawn from the undrawn. That's too few to rule out a small difference.
- **Accounts, mail and the disk, on the built server.** Odd and repeated addresses, a disabled member's old link and session, and a disabled first coordinator after a restart. One mailbox that keeps refusing held up nobody else's mail. A second server on the same data is refused, and so is a journal that has lost a write, is damaged or is missing. `stet release` passes.
- **Scenes.** A sheet's marks through a reload, Back, a second tab and a night. Typed fixes while their list changes order, a coordinator demoted with a report open, and reminders at UTC+14, at UTC−11 and on a night with no midnight. All were right.
- **Chromium.** A double click and a double tap on "Sign off", and every page of each table with 120 kitchens and 200 findings. I looked at the sheet, Odds, Conflicts and Accounts on a phone.
- **Not tried:** `stet deploy`, restoring a backup, a relay with TLS or a login, and an upgrade of data that spans several rounds.

### Bugs, worst first
1. **After an upgrade from the first release, someone else's conflict takes a visit from its visitor.**
   - Input: on 87953ec, Ann, Bo and Cy register, and the draw sends Ann to Cy. Di then registers. Ann and Bo withdraw, so Di gets the visit. Start this build on that data, and Di still has it. Now Cy declares a conflict with Di, or Ann declares one with Bo.
   - Right: Di keeps the visit. NOTES.md says "No conflict that a kitchen declares takes the visit to it from the chef who holds it". README.md calls it proved that a visitor loses one only by their own act or conflict, or at a draw, and this data meets both things that it assumes of an earlier release.
   - Seen: the visit goes from Di's list, with no mail, and nobody holds it. Her sheet, with a critical finding, is refused with "You don't have that visit".
2. **A finished round says that a visitor "found nothing wrong" when they found a critical fault still there.**
   - Input: March's visit to Bo finds a critical fault in pests. On 2 April, April's visitor Cy marks it "Still there", answers N/A for pests since it's already a finding, and passes the rest. Ann opens April's round.
   - Right: it doesn't say that nothing was wrong, since Cy reported that something was. The report of the same visit says "Nothing new was found wrong".
   - Seen: "Cy called on Apr 2, and found nothing wrong." That's all that the other members are told of the visit.
3. **A finding in a kitchen that has left is said to double in a round that the kitchen isn't in.**
   - Input: March draws Bo, and Ed registers. Bo is disabled, and his visitor logs a critical finding on 10 March. April is drawn without him. A coordinator opens that report on 1 July.
   - Right: no lots are forecast, since Bo is left out of later draws.
   - Seen: "As things stand, it doubles to 8 lots in July."
4. **A finished round's drum cuts off kitchens' names at about 23 characters.**
   - Input: two kitchens are "Harbour Street Catering Company North" and "Harbour Street Catering Company South". Open their finished round in a window 1,100 pixels wide.
   - Right: each name can be read, since NOTES.md says that members then see each kitchen's lots and count of conflicts. There's empty space beside the names.
   - Seen: both rows read "Harbour Street Catering…". Hovering over a cut name shows no more.

### For the owner to decide
I saw each of these, and none is in the first review's list. README.md or NOTES.md allows them, or is silent.
- **A coordinator can raise one kitchen's odds just before pressing.** Bo reported a critical's fix on the day that it was logged, and it waited three weeks. On 1 April the coordinator sent it back and drew at once. Bo held 9 lots in place of 5, with no time to answer. README.md says that the coordinator "chooses only when to press the button".
- **A deadline runs while its kitchen can't sign in.** Bo was disabled from 10 to 13 March, and a critical finding was logged on the 10th. He was never mailed about the visit or the deadline, even once he was enabled. His fix on the 14th was late, and he held 9 lots in April in place of 5.
- **A kitchen can choose its replacement visitor, and the round won't show it.** In a group of six, Bo declared three conflicts after the draw, and his visitor withdrew. He got the one chef left, and took the conflicts back. The finished round gives him 0 conflicts.
- **Enter in a finding's note logs the report, for good.** Once the tenth question has a grade, Enter in its note sends the sheet without asking. The day of the visit and the summary come below that note, and haven't been reached.
- **One call can be charged twice.** Bo was drawn on 31 March and on 1 April, and Ann got both visits. She logged both for 1 April with the same critical fault, which then held 16 lots for May in place of 8.
- **A member can take another's name, and past rounds follow.** Ann renamed herself "Ed", and March's finished round then said that Ed had made her visit.
- **A sheet of ten N/As counts as an inspection.** It restarts the kitchen's months unvisited, and the round says that the visitor "found nothing wrong".
- **Coordinators can't close a finding in a kitchen that has left.** With no fix reported, it has no button. It was still in their count of overdue findings nearly four months later.
