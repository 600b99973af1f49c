# Surprise Kitchen Audit Draw

A web app for caterers who audit one another's kitchens. Each month a sealed lottery draws one kitchen in three for an unannounced visit, and sends each a chef from another kitchen. The coordinator chooses only when to press the button, and isn't told who came out.

A kitchen holds one lot, one more for each whole month unvisited, and 1, 2 or 4 for each minor, major or critical finding that's unfixed. Members see their own odds worked out step by step. A seal is published at each draw, and when the last visit is logged, every member's browser replays the draw against it. NOTES.md has the rules, and the open questions.

## Starting it

    ADMIN_EMAIL=you@example.com ADMIN_PASSWORD=… stet run --watch

Open http://127.0.0.1:8081 and sign in as that first coordinator. Invite members from Members, then "Invite and manage". `stet run` prints each invitation's link in place of mailing it, and a built server does so with `SMTP=log`. Once three members have registered their kitchens, you can draw. With no settings the server starts too, but nobody can sign in.

`stet prove` checks the proofs, and `stet test --scripts` runs the tests. Those and `--watch` need Node 22.15 or later, and a few tests need Chromium.

## What's proved
- **No kitchen is safe.** It always has a lot, and at least one more for each month and finding counted against it. Finding its last inspection and its unfixed findings is only tested.
- **The drum gives one kitchen in three,** rounded up, and none twice. That each comes out as often as its odds say, and that the visits saved are those pulls, is only tested.
- **The pairing sends nobody to a conflict,** or to someone who is to visit them or has done so in that round. It never changes a drawn kitchen, or takes a visit from a visitor who may still go. Gathering the conflicts and saving the pairs aren't proved, but see below.
- **Whatever anyone calls,** a round is drawn once, by a coordinator, and never changed. Only a draw adds a visit, and only a report ends one. A report is never changed. Nobody signs off their own fix, or changes another's conflicts or kitchen details.
- **A member's assignments are their own,** and never their own kitchen. No other route lists sealed visits, and a seed isn't given out while its round has one.
- **A report is opened only by its kitchen, its visitor or a coordinator,** and the reason for a conflict only by its declarer. Who sees the lists of reports and findings is only tested.

## What's checked at every save
A change is refused if it would have anyone audit their own kitchen, a conflict or their own visitor. So is one that moves a visit to another kitchen, takes it from its visitor without cause, or logs someone else's. Tests try to break these on purpose.

## What's only tested
- That a drawn kitchen learns nothing. One test calls every route as the same member, in a round that drew them and in one that didn't, and compares the replies. It doesn't compare how long they take.
- The odds, against a sum over every order of pulls and against 4,000 draws.
- That the pairing staffs as many of a round's visits as any could, in groups of five.
- Every screen, the mail, and what happens on lost replies, stale screens, races, crashes and restarts.

## What it can't hide
- Whoever can read the server's disk can read the sealed visits, and whoever controls its code could pick a seed. The seal shows only that the seed and the lots weren't changed after the draw. So have someone outside the group host it.
- A visitor knows their own assignments. In a very small group, or one with many conflicts, those can hint at who else was drawn, and members who compare notes can learn more.

## Finding your way
- src/state.stet has the saved data and lists its rules, src/access.stet says who may do what, and src/sealed.stet keeps the secrets.
- share/drum.stet is the lottery, src/lots.stet the weights, src/pairing.stet the choice of visitors, and share/checklist.stet the audit questions.
- The other files in src/ export what the screens in site/src/ call. Each has its tests beside it.
- The page uses Stet's look, data tables, dialogs, toasts and drafts. It leaves the combobox, since a plain select suits a few dozen kitchens. Accounts are a list and not a table, since each row is mostly buttons.

## Putting it online
Stet's pages are experimental. If you change a saved type, run `stet accept` before the next release.

For a hosting service, run `stet release --verify --target x86_64-linux-gnu` and then `stet deploy docker`, which adds a Dockerfile and out/backup. Ship everything in out/, and give it these settings. `stet doc DEPLOY BACKUPS` has the rest.
- HOST=0.0.0.0 serves other machines, and PORT is 8080 by default. HOSTS lists the names that people call it by, separated by commas, such as audits.example.com or a router's nas.lan or nas.fritz.box. The server refuses any other, apart from an address or a local name such as localhost.
- STET_BEHIND_PROXY=https says that a proxy in front of it handles TLS. With no proxy, as on a local network, set it to `none`. Passwords and cookies then travel unencrypted.
- DATA is the folder that it saves in, which has to be on a disk that lasts. After the first start, set DATA_THERE=1, so that it won't start empty if that disk is missing. Back it up with `out/backup --from FOLDER --to NEW_FOLDER`, and never with cp.
- ADMIN_EMAIL and ADMIN_PASSWORD add a coordinator. Use an address that's yours, since its mail can reset the password. Coordinators can demote or disable each other. If none can sign in, a new address adds another.
- TZ is the group's time zone, such as Europe/London, which decides when a day and a month end. Without it, the machine's is used.
- SMTP is the mail relay's HOST:PORT, and SMTP_LOGIN is user:password@HOST if it needs a login. MAIL_FROM is the sender's address, and SITE_URL is where a mail's links lead.
