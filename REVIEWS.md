# Reviews

## 9 January 2027, at fd43075
I found three small bugs. None changes a draw, loses a report or gives away a sealed visit.

### What I tried
- **The built server, with 300 kitchens and a local mail relay.** A stranger and a member on others' routes, eight presses of the draw at once, and a kill just after it. All 100 visitors withdrew, and their replacements each sent a sheet of the longest notes three times. Two coordinators demoted each other at once, and the relay refused ten addresses. I replayed the seal and the pulls by a separate script. All were right. The draw took 0.6 s, and no query that I timed took over 20 ms.
- **Scenes, through the page.** Two sheets at once, and a sheet left overnight, offline, through a sign-out, and in a browser that its kitchen then used. Pages left open over a month's end, a record of 130 rounds, odd names and mail outages. I looked at a finished round of 30 kitchens, Members, and a record on a phone.
- **Not tried:** whether the time that a reply takes tells a kitchen anything, and data from an earlier release.

### Bugs, worst first
1. **A chef is never mailed about their visit if the relay is down for four days.**
   - Input: with three kitchens, the relay goes down, and March is drawn. The relay comes back 96 hours later.
   - Right: the visitor then gets one mail. NOTES.md says "A chef is mailed when they're given a visit", with no exception for an outage, and mail about a finding does outlast one of four days. Their 21 days are running.
   - Seen: no mail in the next 24 hours, with or without a restart. After 70 hours down, it does arrive.
2. **A kitchen can take another's name, or have a blank one.**
   - Input: Ann has registered `Ann's Kitchen`. Others register `Ann´s Kitchen` (U+00B4, often typed for an apostrophe), ``Ann`s Kitchen``, `Ann'sKitchen`, `Ann's Kitchen` followed by U+2800 or U+0001, and U+2800 alone.
   - Right: each is refused. NOTES.md says that a kitchen can't take another's name "even with different case, spacing, apostrophes or invisible characters", and the form asks for "a name that can be seen".
   - Seen: all are accepted. With U+2800, Members shows two rows that both read "Ann's Kitchen", and one with no kitchen name.
3. **The Odds page can give two figures for one chance.**
   - Input: Ann, Bo and Cy register on 1 March. March's visit to Bo is logged on the 5th with a minor, a major and a critical finding. He reports all three fixes that day, and nobody reviews them. No other round is drawn. Ann opens Odds on 1 June, and holds 3 of 16 lots.
   - Right: there's one pull, so "Pull one lot" and her chance of a visit are the same 18.75%, and should both read 18.8%.
   - Seen: 18.8% for the pull, and then 18.7% for the visit. Once June is drawn, her record says "3 of 16" and 18.7% too.

### For the owner to decide
I saw each of these. README.md or NOTES.md allows them, or is silent, but they could hurt a member.
- **A coordinator can keep a kitchen out of every draw, with no round saying so.** Disable Di just for March's draw, and again for April's. April's page says "No kitchen came in or was left out since March 2027", while Members says "4 kitchens are in the draw". Only comparing the drum's names with Members shows it. README.md points members to the left-out list, which has only those who were in the round before.
- **A coordinator can collect every sealed visit.** With six members left out of two draws running, three spare accounts held both of March's visits.
- **A kitchen can choose its visitor.** In a group of six, Bo declared conflicts with four chefs, and got the fifth.
- **A kitchen can avoid visits for good, and freeze everyone's tally.** Bo declared a conflict with both other chefs, and his March visitor ran out of time. He was drawn in April and May too, and nobody was sent. Ann's record had three sealed lines and no tally.
- **In a small group, a kitchen can know that it's drawn.** With three kitchens and a conflict between Ann and Cy, Bo has no visit to make just when he's the one drawn.
- **A kitchen can hold off a critical deadline.** A fix of "Done", reported on 10 March, kept the finding from being overdue on 1 July. Conflicts had left nobody to review it.
- **A chef can hold a visit with no mail.** One that fell to Cy during an hour that he was disabled stayed his once he was enabled, and he wasn't told.
- **A report can say "Still there" of a fault that was never found.** A visitor who calls the server directly can mark pests on an earlier round that had no findings. The kitchen's report shows it, and can't be changed.
- **A mark tells the earlier finder of a visit in a sealed round.** Ann's March report said "Signed off by Cy" while April was sealed.
- **A visitor can date a visit before they were given it.** Cy got March's visit on 20 April, and logged it as made on 1 March. The kitchen's months unvisited count from that date.
- **The Conflicts page doesn't offer a kitchen that has left,** though a visit to it stands and can still be passed on.
- **A sheet that's reopened on a later day looks empty.** It says "0 of 10 answered". The answers are quoted below the last field, and "Continue here" does bring them back. On the same day they come back by themselves.
