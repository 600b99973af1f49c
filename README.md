# Surprise Kitchen Audit Draw

This is a web app for a group of caterers who check the hygiene of one another's kitchens. Each month a lottery draws one kitchen in three for an unannounced visit, and sends each a chef from another kitchen. The draw is sealed, so nobody is told who came out, not even the coordinator who runs it. Each visitor learns only their own visit.

The lottery pulls *lots* from a *drum*. Every kitchen holds one lot, and one more for each whole month unvisited. Whatever a visitor finds wrong is a *finding*, which adds 1, 2 or 4 lots until it's fixed, as it's minor, major or critical. The kitchen has 28, 14 or 2 days to fix it, from the day that the visit is logged, and one that's overdue holds double in the rounds of later months. The kitchen reports its fix, and someone else signs it off, or the next visitor rechecks it.

Members declare *conflicts*, such as a former employer, and aren't paired across them. They see their own odds worked out step by step, and their kitchen's *record* of draws. Mail tells each person when there's something to do. Each month's draw is a *round*, and publishes a fingerprint called its *seal*. When its last visit is logged, any member's browser can replay the draw and check it against that seal.

The coordinator can't choose who is drawn or who is sent, but does choose more than when to press the button. They decide who is in the group. They can also raise a kitchen's lots, by sending its fix back just before the draw, or by disabling it over a deadline. "What it can't hide or prevent", below, has these limits and the rest. NOTES.md has the rules in detail.

## Trying it
These steps go from no data to one finished round, with you playing everyone. You need Stet and a browser. Run this in the project's folder, and wait for it to print `ready 8080`:

    DATA=$(mktemp -d) ADMIN_EMAIL=ruth@example.com ADMIN_PASSWORD=try-it-out stet run

That starts the server on a new, empty folder, with Ruth as its coordinator. It sends no mail, but prints each one in the terminal, on lines that have `mail:` after the time.

1. Open http://127.0.0.1:8080, and sign in as `ruth@example.com` with the password `try-it-out`.
2. Choose Members, and then "Invite and manage". Invite Ann at `ann@example.com`, Bo at `bo@example.com` and Cy at `cy@example.com`, since a draw needs three kitchens. Then sign out.
3. Find Ann's invitation in the terminal, and open the link that's between the quotes. Set her password to `try-it-out`, choose "Sign in with it", and sign in as her.
4. Choose "Register your kitchen". Enter `Ann's Kitchen` and `1 Ann Street`, choose "Put my kitchen in the draw", and sign out.
5. Repeat steps 3 and 4 for Bo and for Cy, with their own names.
6. Sign in as Ruth. Choose "Draw this round", and then "Draw and seal". The round is now stamped Sealed. Sign out.
7. The terminal shows a mail to one of the three, headed "You have a kitchen to visit". Sign in as that chef, and choose "Open the sheet".
8. Choose Pass for each of the ten questions, and then "Log this visit".
9. Choose "See the results". The round is stamped Finished, and the page says "The seed fits the seal".

Press Ctrl-C in the terminal to stop the server. To run it for a real group, see "Putting it online".

## What's proved
A test tries some cases, but a proof covers every case that could come up. In short, this is proved:
- The draw is honest. Every kitchen in the group goes into the drum with the lots that the rules give it, and the kitchens that are visited are just those that came out. A round can't be drawn twice.
- A drawn kitchen gets no warning from the app, which answers it just as it would if it hadn't been drawn. In a very small group it may still work that out.
- Nobody is sent to their own kitchen, across a conflict, or to the chef who is auditing them. If a visitor withdraws, only the visitor is replaced.
- A report can't be changed, and only its kitchen, its visitor and the coordinators can open it. Nobody signs off their own fix.

The rest of this section says exactly what's proved, with each exception and assumption. The proofs cover what the server saves and replies, and not the screens or the mail. They take Stet's store and sign-in on trust. Working out today's date in the group's time zone is only tested, and so are the step that marks a disabled member's kitchen as having left, and converting the kitchens that an earlier release saved.

### Secrecy
- **Apart from the visits that its own chef is given, a drawn kitchen is sent what an undrawn one would be,** even if a coordinator runs it. That covers every query but the list of accounts, which is only tested. It also covers the reply to declaring or taking back a conflict, withdrawing, and logging a visit. Only those and the draw can change a sealed visit. A new route needs a proof of its own.
  - In a small group, which visits a chef is given can tell them that they were drawn. See "What it can't hide or prevent".
  - It isn't proved that nothing can be learned from the published seal, the time that a reply takes, or a crash outside the choice of visitors.
- **A member is shown only their own assignments,** and a round's seed isn't given out while it has a sealed visit.
- **The reason for a conflict is read only by the member who declared it.**

### The draw
- **No kitchen is safe, and each holds its true lots.** That's one, plus one for each whole month since its last inspection or since it joined, plus 1, 2 or 4 for each finding that isn't signed off. A finding holds double if it's overdue at the draw, and was due before that month began. So waiting for a deadline within the month gains a coordinator nothing.
- **The Odds page is sent the member's true number of lots** for the month that it names. That this month is the next round's, the steps of the working, the drum's total and the percentages are only tested.
- **A round is drawn once, by a coordinator, is dated in its own month, and is never changed.**
- **A draw saves just what its seed pulls.** The drum holds each kitchen that hasn't left, once, with its true lots. One kitchen in three is pulled, rounded up, and none twice. Each of those gets a visit, and no other does. The seal is made from that seed and those lots. The seal's formula, the browser's replay, that the seed is random, and that the pulls follow the odds are only tested.
- **A kitchen that's been in the group since the last draw is either in the drum or saved as left out,** never both, and one that left before that draw isn't named again. Whether a kitchen that an earlier release disabled is named is only tested, and so is showing the list.
- **Only a draw adds a visit, and only its visitor's report ends one.**

### Visitors
- **Nobody holds or logs a visit to** their own kitchen, one that they've declared a conflict with, or someone who is to visit them or has done so in that round. While a kitchen waits for its visit, its chef isn't picked to visit anyone who has held that visit.
- **Nobody is given a visit across a conflict,** whichever of the two declared it. If the kitchen declares one afterward, the visitor keeps the visit, and the report records whether it still stood.
- **A visitor loses a visit only** by their own act, by their own conflict with that kitchen, by being past its due day at a draw, or at a draw that leaves them out. That holds whichever release gave it to them. That the due day allows 21 days is only tested.
- **A withdrawal replaces only the visitor.** The kitchen stays drawn, and every other visitor who may still go keeps their visit.
- **A visit waits only while nobody may make it.** That's when each chef in the latest drum runs that kitchen, has a conflict with it, is excused, is barred by the next rule, or would be visiting their own visitor. That chefs are excused only for withdrawing or being late is only tested.
- **When a draw leaves a visitor out, their visit goes only to a chef from that visit's own round,** and not to the coordinator who disabled them, however often it's passed on. Both limits end at the following draw. The second doesn't cover a member who was disabled under an earlier release, which didn't save by whom.
- **Between draws, accounts have no bearing on who holds a visit.** A visit only goes to a chef from the latest drum, and inviting, registering, disabling or enabling moves none. A disabled visitor can't sign in to log theirs, though.

### Reports and findings
- **A report saves what its visitor entered, and is never changed:** the day, the summary, each grade and each finding's note. Its readers are sent those as they were saved.
- **A report is opened by, and listed for, just its kitchen, its visitor and the coordinators.** The lists on a member's Findings page come only from reports that they may read.
  - The pages show each finding from a separate copy, even on its report. That this has the right note, and that no list leaves a finding out, is only tested.
  - So is what a later visitor's sheet and a finished round show of a report.
- **A finding is overdue just when** its 2, 14 or 28 days have passed since its visit was logged, it isn't signed off, and no fix that was reported in time is waiting. One from before there were deadlines never is. The day of logging and the day of a fix can't be backdated, and a fix never replaces one that's waiting. That the pages and the reminders follow this rule is only tested.
- **A fix is reviewed only by the visitor who found the fault, a coordinator, or a later visitor's mark.** Nobody reviews one in their own kitchen or across a conflict, and a sign-off is final.
- **Logging a visit changes an earlier finding only if the visitor marked it.** It has to be open, and from a visit to that kitchen dated before theirs. "Put right" can only sign off. "Still there" can only send back a waiting fix that was reported before the day of the visit. That the report keeps each mark, that each does take effect, and that one on a question with no finding does nothing, is only tested.

### A kitchen's record of draws
- **A record is given to just its kitchen and the coordinators.** Any member can still find the same lots and visits on the finished rounds' pages.
- **It has one line for each round that the kitchen was in,** newest first. The lots, the total and the chance come from that round's saved drum alone. The formula for a chance, and the rounding, are only tested.
- **A line has the day and the number of findings from that round's own report.** With no report, it says "Still sealed" until as many visits are logged as the round has, and then "Not drawn". That a drawn kitchen is never told "Not drawn" is only tested.
- **The tally agrees with the lines,** and leaves out those that are sealed.

### Saved data
- Nobody changes another member's conflicts or kitchen details.
- A conflict is counted each time that it's taken back.
- It's never forgotten that a finding's reminder was sent.

The rules about saved data are also checked at every save, and tests try to break each one. It's proved that no change fails the checks on visits, since such a refusal could give one away.

The proofs about visitors assume two things of the data that an earlier release saved. One is that no two chefs are to visit each other, and no visitor has declared a conflict with the kitchen. The server refuses to start otherwise. That check is proved, and test/unfair_start.stet tries the refusal on the built server. The other, which isn't checked, is that no visit was left waiting while somebody could make it.

## What's only checked at every save
A change is refused if a member would rename someone else, or if a round would be dated more than a day ahead. Neither depends on a sealed visit.

## What's only tested
- **The rest of what a drawn kitchen could notice** is tested on two servers, which play the same months while only one draws a certain member. She calls every route, declares and takes back every conflict, and must get the same replies, headers and number of mails from both. That's tried while she has a visit to make and while she hasn't, in a half-logged round, and with an earlier round still open. A visit that she gives up until after the next draw must come back to her on both. Her open page must hear nothing when a secret visit changes hands. A kitchen with open findings must get the same replies and mails whether or not a recheck is coming. How long a reply takes isn't compared.
- **Every route keeps two circles of members apart,** by Stet's access test. Only the coordinators get the list of every open finding, and the list of kitchens that have left.
- **Each event mails the right people,** once each and with only fixed words, and a reminder is sent once, through restarts and outages. Each kind of mail is tried with the relay failing for 4 to 400 days, and with its member disabled for some of that. No conflict or withdrawal that members repeat goes on sending mail, or adding to what's saved of a visit.
- **Each list of findings is in its order,** and has no more of a finding than its readers may know. The home page counts the overdue ones.
- **A fix that nobody may review is shown** to just its kitchen and the coordinators. The check of whether any account may review it is proved.
- **The odds are right,** against a sum over every order of pulls and against 4,000 draws.
- **A round shows who came in and who was left out,** over generated months of comings and goings.
- **The pairing staffs as many of a round's visits as any could,** in groups of five.
- **Earlier releases' data opens,** with its visits, findings, rounds, disabled kitchens and waiting mail. The folders in test/ have what four of those releases saved.
- **Every screen works,** and Enter in a field never logs a visit. The tests also lose replies, leave screens stale, race calls, and crash and restart the server.

No test runs in Safari or Firefox, or tries `stet deploy`, restoring a backup, or a mail relay with TLS or a login.

## What it can't hide or prevent

### Hosts and coordinators
- Whoever can read the server's disk can read the sealed visits, and whoever controls its code could pick a seed. The seal shows only that the seed and the numbers of lots weren't changed after the draw, and not whose lots they were: two kitchens swapped in the data would still pass the replay. So have someone outside the group host it.
- **One coordinator decides who is in the group at each draw,** and the app can't tell that two addresses are one person. Each round shows which kitchens came in and which were left out, by their present names, so members should check that. A coordinator can still:
  - keep a kitchen from being drawn, by disabling it for that moment, though the round then names it, or stop a visitor from logging a visit, by disabling them;
  - put spare accounts in the drum, which get that round's visits as any chef does, and can inherit them from visitors who are later left out;
  - have those accounts take an earlier round's visit that's waiting, or whose visitor is still in the group and is late or gives it up. So if they leave everyone else out of two draws running, they get every visit that's still sealed;
  - get a left-out visitor's visit themselves, if they were in its round and another coordinator's account did the disabling.
- **A coordinator can raise a kitchen's lots by sending its fix back just before the draw.** If the finding was due before that month, it doubles at once, with no time to answer.
- **A coordinator can also raise them by disabling the kitchen over a deadline,** which goes on running. The kitchen can't report a fix meanwhile, and is never mailed about a visit that's logged then.

### Hints of who was drawn
- A visitor knows their own assignments, and nobody is sent to their own visitor. In a very small group, or one with many conflicts, that can hint at who was drawn or even settle it, and members who compare notes can learn more.
- A visit is passed on within the call that frees it, so a member who times their own calls may get a hint of whether they were drawn.
- **A mark may tell the earlier finder of a logged visit in a sealed round.** Their report shows who signed a finding off or sent its fix back, and so who visited that kitchen. It tells them nothing until that visit is logged.

### Conflicts
- **A kitchen can still use conflicts to narrow who is sent to it,** even to one chef, by declaring them before a draw, or before its visit is passed on. No conflict sheds a visitor that it already has. Members see how many conflicts each kitchen has declared.
- A finished round counts conflicts as they stood at the draw, so it doesn't show those that a kitchen used later to choose a replacement visitor.
- **A visit never lapses,** so one that nobody may make keeps its round sealed. A kitchen that declares a conflict with everyone can then guess that it was drawn. Coordinators are warned of such a kitchen, but not of one whose chef has audited its only possible visitor in that round, since that would tell them that it's drawn.
- A kitchen that has a conflict with everyone can avoid visits for good, and each round that draws it then stays out of the other kitchens' tallies.
- A kitchen that's told that its fix needs another coordinator can work out that those who might have reviewed it have declared a conflict with it, though not why.
- The Conflicts page doesn't offer a kitchen that has left, though a visit to it stands and can still be passed on.

### Visits and findings
- A visit that's passed on may fall to a member who has been disabled since the draw, and stays with them until the next one. They're never mailed about it, even once they're enabled.
- A visitor can date a visit before the day that they were given it, as far back as its draw, and the kitchen's months unvisited count from that date.
- A sheet of ten N/As counts as an inspection. It restarts the kitchen's months unvisited, and its report says "Nothing was found wrong."
- A chef who holds two rounds' visits to one kitchen can log one call as both, and each finding then counts twice.
- A visitor who calls the server directly can mark as "Still there" a finding that never was, and the report shows that for good.
- **A kitchen can hold off a deadline** by reporting any fix in time, for as long as nobody reviews it. If it declares conflicts with its finder and every coordinator, only a later visitor can, and a conflict with that visitor stops their marks too. The finding still holds its single lots, and the coordinators are told that it needs another of them.
- Coordinators can't close a finding in a kitchen that has left without reporting a fix, so it stays in their count of overdue findings.
- A mail can arrive twice if the server stops just as the relay takes it. A kitchen and a reviewer can go on mailing each other, by reporting a fix and sending it back.

### Names
- A kitchen has one member, and can't pass to a new chef, who has to register it under another name, with no history.
- A kitchen can take a name that looks like another's, or that looks blank. NOTES.md says which are caught.
- A member can take another member's name, and past rounds then show their visits under it.

### What the pages get wrong
- One chance can be shown as two figures, such as 18.8% for the pull and 18.7% for the visit, when it's exactly 18.75%.
- A finding in a kitchen that has left is said to double in a round that the kitchen won't be in.
- A finished round's drum cuts off kitchens' names at about 23 characters.
- A sheet that's reopened on a later day looks empty, until "Continue here" below it brings the answers back.
- The home page says that the coordinator "chooses only when", though they can do what's listed above.

## Finding your way
`stet prove` checks the proofs, and `stet test --scripts` runs the tests. `stet run --watch` serves the app at http://127.0.0.1:8081, and follows your edits. Those need Node 22.15 or later, and a few tests need Chromium.

- src/state.stet has the saved data and lists its rules, and src/access.stet says who may do what.
- src/sealed.stet keeps the secrets, with its specifications and its checks in src/sealed/. src/secrecy.stet proves that no reply tells them.
- share/drum.stet is the lottery, share/chance.stet works out the odds, and share/checklist.stet has the audit questions. src/lots.stet has the weights, and src/pairing.stet chooses the visitors.
- src/history.stet gives a kitchen's record of draws, src/archive.stet gives a round's details, and src/absences.stet says who a round names as left out.
- src/standing.stet says when a finding is overdue and how findings are ordered, and src/recheck.stet says what a mark does.
- src/reminders.stet says when to remind, and src/notices.stet sends all mail about visits and findings.
- The other files in src/ export what the screens in site/src/ call. Each has its tests beside it, and the helpers that tests share are in src/helpers/.
- The page uses Stet's look, data tables, dialogs, toasts and drafts. It leaves the combobox, since a plain select suits a few dozen kitchens. Accounts are a list and not a table, since each row is mostly buttons. The kitchens that have left are a list too, since each is only a link.

## Putting it online
Stet's pages are experimental. If you change a saved type, run `stet accept` before the next release. An earlier release refuses data that this one has saved, so take a backup before you upgrade. A page that's left open through an upgrade may ask to be reloaded.

For a hosting service, run `stet release --verify --target x86_64-linux-gnu` and then `stet deploy docker`, which adds a Dockerfile and out/backup. Ship everything in out/, and give it these settings. `stet doc DEPLOY BACKUPS` has the rest.
- HOST=0.0.0.0 serves other machines, and PORT is 8080 by default. HOSTS lists the names that people call it by, separated by commas, such as audits.example.com or a router's nas.lan or nas.fritz.box. The server refuses any other, apart from an address or a local name such as localhost.
- STET_BEHIND_PROXY=https says that a proxy in front of it handles TLS. With no proxy, as on a local network, set it to `none`. Passwords and cookies then travel unencrypted.
- DATA is the folder that it saves in, which has to be on a disk that lasts. After the first start, set DATA_THERE=1, so that it won't start empty if that disk is missing. Back it up with `out/backup --from FOLDER --to NEW_FOLDER`, and never with cp.
- ADMIN_EMAIL and ADMIN_PASSWORD add a coordinator. Use an address that's yours, since its mail can reset the password. Coordinators can demote or disable each other. If none can sign in, a new address adds another. Without these, a new server starts, but nobody can sign in.
- TZ is the group's time zone, such as Europe/London, which decides when a day and a month end. Without it, the machine's is used.
- SMTP is the mail relay's HOST:PORT, and SMTP_LOGIN is user:password@HOST if it needs a login. MAIL_FROM is the sender's address, and SITE_URL is where a mail's links lead. With `SMTP=log`, each mail is printed in place of being sent.
