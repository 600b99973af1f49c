# Surprise Kitchen Audit Draw

A web app for caterers who audit one another's kitchens. Each month a sealed lottery draws one kitchen in three for an unannounced visit, and sends each a chef from another kitchen. The coordinator chooses only when to press the button, and isn't told who came out.

A kitchen holds one lot, one more for each whole month unvisited, and 1, 2 or 4 for each minor, major or critical finding that's unfixed. Those are due 28, 14 and 2 days after their visit is logged, and one that's overdue holds double in the rounds of later months. The kitchen reports its fix for review, the next visitor can recheck it, and mail tells each person when there's something to do. Members see their own odds worked out step by step, and their record of draws: each round's lots, chance and outcome, under a tally. A seal is published at each draw, and when the last visit is logged, every member's browser replays the draw against it. NOTES.md has the rules.

## Starting it

    ADMIN_EMAIL=you@example.com ADMIN_PASSWORD=… stet run --watch

Open http://127.0.0.1:8081 and sign in as that first coordinator. Invite members from Members, then "Invite and manage". `stet run` prints each invitation's link in place of mailing it, and a built server does so with `SMTP=log`. Once three members have registered their kitchens, you can draw. With no settings the server starts too, but nobody can sign in.

`stet prove` checks the proofs, and `stet test --scripts` runs the tests. Those and `--watch` need Node 22.15 or later, and a few tests need Chromium.

## What's proved
The proofs take Stet's store and sign-in on trust, and cover the server's exports and not the screens.

- **A drawn kitchen is sent what an undrawn one would be.** Swap all the sealed visits and seeds for any others that leave a member the same assignments and the same finished rounds. Every query then gives that member the same reply or refusal, even if they're a coordinator, though the list of accounts is only tested, and the fixes that need another coordinator are proved for any given list. So does declaring or taking back a conflict, withdrawing, and logging a visit. Only those and the draw can change a sealed visit. The proof takes the member's own assignments and the published seal as given, and says nothing of timing, mail or a panic outside the pairing. A new route needs a proof of its own.
- **No kitchen is safe, and each holds its true lots.** That's one, one for each whole month since its last inspection or since it joined, and the weights of its findings that aren't signed off, doubled for each that's overdue when the round's month begins, all from its saved reports. A round is drawn only in its own month, and the day makes no difference. The odds page is sent that number for the member's own kitchen in the next round. The percentages are only tested.
- **A finding is overdue just when** its 2, 14 or 28 days have passed since its visit was logged, it isn't signed off, and no fix that was reported in those days is waiting. One that was logged before there were deadlines never is. An inspection and a fix are dated by the day that they're saved, and a fix never replaces one that's waiting. That the pages and the reminders go by this answer is only tested.
- **A log changes a fix only by a mark that its visitor entered,** on an open finding from a visit to that kitchen dated before theirs, with no conflict between the two. "Put right" can only sign off, and "still there" can only send back a waiting fix from before the day of the visit. That the report keeps each mark, that each does take effect, and that one on a question that had no finding does nothing, is only tested.
- **A draw saves just what its seed pulls.** The drum holds each kitchen that hasn't left, once, with those lots. The visits are to the kitchens pulled and no others: one in three, rounded up, and none twice. The seal is of that seed and those lots. That the seed is random, and that the pulls follow the odds, is only tested.
- **Nobody is to visit, or logs a visit to,** their own kitchen, one that they've declared a conflict with, or someone who is to visit them or has done so in that round. Nobody is given a visit across a conflict, whichever of the two declared it. A saved report records whether the kitchen's conflict with its visitor stood when it was logged. A visit never forgets who has held it, and the pairing doesn't send that kitchen's chef to any of them.
- **A visitor loses a visit only** by their own act, by their own conflict with that kitchen, by being late at a draw, or by not being in the latest drum. A conflict that the kitchen declares never takes it. A withdrawal takes that visit from the one who withdrew, leaves its kitchen drawn, and takes no other visit from a visitor who may still go.
- **A visit waits only while nobody may make it.** No change leaves one waiting unless each chef in the latest drum runs that kitchen, has a conflict with it, is excused, is barred by the limits on a left-out visitor's visit, or would be visiting their own visitor, past or present. That chefs are excused only for withdrawing or being late is only tested, and the proof takes the data that an earlier release saved to have no such visit.
- **When a draw leaves a visitor out, their visit goes only to a chef from that visit's own round,** and not to the coordinator who disabled them, however often it's passed on. Both limits end at the following draw. The second doesn't cover a member who was disabled under an earlier release, which didn't save by whom.
- **Between draws, accounts have no bearing on visits.** A visit only goes to a chef from the latest drum, and inviting, registering, disabling or enabling changes none.
- **Whatever anyone calls,** a round is drawn once, by a coordinator, and never changed. Only a draw adds a visit, and only its visitor's report ends one. A report is never changed. Nobody changes another's conflicts or kitchen details, and a conflict is counted each time that it's taken back. A fix is reviewed only by its finder, a coordinator, or a later visitor as they log their mark on it, never for their own kitchen or across a conflict, and a sign-off is final. The record that a finding's reminder was sent is never removed.
- **A report saves what its visitor entered:** the day, the summary, each grade and each finding's note. Its readers are sent those as they were saved.
- **A member's assignments are their own,** and a seed isn't given out while its round has a sealed visit.
- **A report is opened by, and listed for, just its kitchen, its visitor and the coordinators.** The lists of findings to fix, to sign off and in need of another coordinator, and the list of every open one, have only findings from those reports. The reason for a conflict is opened only by its declarer. What a visitor's sheet and a finished round show of earlier findings is only tested.
- **A record of draws is given to just its kitchen and the coordinators.** It has one line for each round that the kitchen was in, newest first. A line's lots and total are those of that round's saved drum, and its chance is worked out from that drum alone. It has the day and the number of findings of that round's own report. With no report, it says "still sealed" until as many visits are logged as the round has, and then "not drawn". The tally counts and adds up just the lines that aren't sealed. The formula for a chance, the rounding, and that the count of logged visits never says "not drawn" of a drawn kitchen, are only tested.

The rules about saved data are also checked at every save, and tests try to break each one. It's proved that no change fails the checks on visits, since such a refusal could give one away. That rests on the saved visits being fair to begin with: no swap, and no visitor who has declared a conflict with the kitchen. A new release refuses to start otherwise. Its check is proved, and test/unfair_start.stet tries the refusal on the built server.

## What's only checked at every save
A change is refused if a member would rename someone else, or if a round would be dated more than a day ahead. Neither depends on a sealed visit.

## What's only tested
- The rest of what a drawn kitchen could notice. Two servers play the same months, and only one draws a certain member. She calls every route, declares and takes back every conflict, and must get the same replies, headers and number of mails from both. That's tried while she has a visit to make and while she hasn't, in a half-logged round, and with an earlier round still open. A visit that she gives up until after the next draw must come back to her on both. Her open page must hear nothing when a secret visit changes hands. A kitchen with open findings must get the same replies and mails whether or not a recheck is coming. How long a reply takes isn't compared.
- That every route keeps two circles of members apart, by Stet's access test.
- That no conflict or withdrawal that members repeat goes on sending mail or adding to a visit's record.
- Who is mailed for each event, that it's one mail each with only fixed words, and that a reminder is sent once, through restarts and outages.
- The order of each list of findings, and the counts of overdue ones on the home page.
- That only the coordinators get the list of every open finding, and the list of kitchens that have left.
- That data from before deadlines opens, what becomes of its findings, and that a record covers its round. test/before_deadlines has what that release saved in a scene.
- The odds, against a sum over every order of pulls and against 4,000 draws.
- That a fix which nobody may review is shown to just its kitchen and the coordinators. The check of whether any account may review it is proved.
- The lists of kitchens that came in and were left out.
- That the pairing staffs as many of a round's visits as any could, in groups of five.
- Every screen, the mail, and what happens on lost replies, stale screens, races, crashes and restarts.

## What it can't hide or prevent
- Whoever can read the server's disk can read the sealed visits, and whoever controls its code could pick a seed. The seal shows only that the seed and the numbers of lots weren't changed after the draw, and not whose lots they were: two kitchens swapped in the data would still pass the replay. So have someone outside the group host it.
- **One coordinator decides who is in the group at each draw,** and the app can't tell that two addresses are one person. Each round shows which kitchens came in and which were left out, by their present names, so members should check that. A coordinator can still:
  - keep a kitchen from being drawn, by disabling it for that moment, or stop a visitor from logging a visit, by disabling them;
  - put spare accounts in the drum, which get that round's visits as any chef does, and can inherit them from visitors who are later left out;
  - have those accounts take an earlier round's visit that's waiting, or whose visitor is still in the group and is late or gives it up. So if they leave everyone else out of two draws running, they get every visit that's still sealed;
  - get a left-out visitor's visit themselves, if they were in its round and another coordinator's account did the disabling.
- A visitor knows their own assignments, and nobody is sent to their own visitor. In a very small group, or one with many conflicts, that can hint at who was drawn or even settle it, and members who compare notes can learn more.
- **A kitchen can still use conflicts to narrow who is sent to it,** by declaring them before a draw, or before its visit is passed on. No conflict sheds a visitor that it already has. Members see how many conflicts each kitchen has declared.
- A visit is passed on within the call that frees it, so a member who times their own calls may get a hint of whether they were drawn. It may fall to a member who has been disabled since the draw, and then stays with them until the next one.
- A kitchen that's told that its fix needs another coordinator can work out that those who might have reviewed it have declared a conflict with it, though not why.
- **A mark may tell the earlier finder of a logged visit in a sealed round.** Their report shows who signed a finding off or sent its fix back, and so who visited that kitchen. It tells them nothing until that visit is logged.
- **A kitchen can hold off a deadline** by reporting any fix in time, for as long as nobody reviews it. If it declares conflicts with its finder and every coordinator, only a later visitor can, and a conflict with that visitor stops their marks too. The finding still holds its single lots, and the coordinators are told that it needs another of them.
- A mail can arrive twice if the server stops just as the relay takes it. A kitchen and a reviewer can go on mailing each other, by reporting a fix and sending it back.
- **A visit never lapses,** so one that nobody may make keeps its round sealed. A kitchen that declares a conflict with everyone can then guess that it was drawn. Coordinators are warned of such a kitchen, but not of one whose chef has audited its only possible visitor in that round, since that would tell them that it's drawn.
- A kitchen has one member, and can't pass to a new chef, who has to register it under another name, with no history.

## Finding your way
- src/state.stet has the saved data and lists its rules, src/access.stet says who may do what, src/sealed.stet keeps the secrets, and src/secrecy.stet proves that no reply tells them.
- share/drum.stet is the lottery, src/lots.stet the weights, src/pairing.stet the choice of visitors, and share/checklist.stet the audit questions.
- src/history.stet is a kitchen's record of draws, and src/archive.stet a round's.
- src/standing.stet says when a finding is overdue, src/recheck.stet what a mark does, src/reminders.stet when to remind, and src/notices.stet sends that mail.
- The other files in src/ export what the screens in site/src/ call. Each has its tests beside it.
- The page uses Stet's look, data tables, dialogs, toasts and drafts. It leaves the combobox, since a plain select suits a few dozen kitchens. Accounts are a list and not a table, since each row is mostly buttons. The kitchens that have left are a list too, since each is only a link.

## Putting it online
Stet's pages are experimental. If you change a saved type, run `stet accept` before the next release. A release from before deadlines refuses data that this one has added to, so take a backup first.

For a hosting service, run `stet release --verify --target x86_64-linux-gnu` and then `stet deploy docker`, which adds a Dockerfile and out/backup. Ship everything in out/, and give it these settings. `stet doc DEPLOY BACKUPS` has the rest.
- HOST=0.0.0.0 serves other machines, and PORT is 8080 by default. HOSTS lists the names that people call it by, separated by commas, such as audits.example.com or a router's nas.lan or nas.fritz.box. The server refuses any other, apart from an address or a local name such as localhost.
- STET_BEHIND_PROXY=https says that a proxy in front of it handles TLS. With no proxy, as on a local network, set it to `none`. Passwords and cookies then travel unencrypted.
- DATA is the folder that it saves in, which has to be on a disk that lasts. After the first start, set DATA_THERE=1, so that it won't start empty if that disk is missing. Back it up with `out/backup --from FOLDER --to NEW_FOLDER`, and never with cp.
- ADMIN_EMAIL and ADMIN_PASSWORD add a coordinator. Use an address that's yours, since its mail can reset the password. Coordinators can demote or disable each other. If none can sign in, a new address adds another.
- TZ is the group's time zone, such as Europe/London, which decides when a day and a month end. Without it, the machine's is used.
- SMTP is the mail relay's HOST:PORT, and SMTP_LOGIN is user:password@HOST if it needs a login. MAIL_FROM is the sender's address, and SITE_URL is where a mail's links lead.
