# Waiting on Capitals

A board for a treaty conference. Each delegation marks every article as ready, as awaiting word by a date, or as of no concern. The chair bundles articles, sees the earliest day that each bundle can open and where a split would help, and publishes each day's agenda. Delegations see only their own answers and those agendas. NOTES.md has the rules.

    ADMIN_EMAIL=you@example.com ADMIN_PASSWORD=a-long-password stet run --watch

Open http://127.0.0.1:8081 and sign in, as the chair. Under Setup, paste in the articles and the delegations, and invite the delegates. `stet run` prints their mail. People can also join by themselves, and see nothing until the chair seats them. This needs Node 22.15 or later.

## What's proved
`stet prove` shows these for every input:
- A bundle's date is the latest of the dates in its answers, and one missing answer leaves it undated.
- A bundle is listed under "Can open" exactly when every answer is ready, of no concern, or due between today and that day.
- A suggested split gives the rest an earlier date, and none that would help is missed. NOTES.md says what counts as helping once a bundle's date has come.
- No mutation lets anyone but a delegation's own delegates give or change its answers, or take them back. They're also deleted with their article or their delegation.
- No mutation lets anyone but a chair change the articles, delegations, seats, bundles or agendas, or lets anyone change an agenda whose day has passed in the conference's time zone.
- The three queries that a delegate may call give the same replies whatever another delegation has answered, and whatever the chair has bundled.

The first three are about the functions in share/. Gathering the saved answers for them is only tested, and so are working out today's date and everything that the page shows.

## What's checked on every change
The store refuses a change that would put an article in two bundles, leave a bundle with fewer than two, seat a chair, or leave a row that refers to something that has gone.

## What's only tested
`stet test` runs the real page against the real server. It covers that every other export refuses a delegate, that a delegate's own saves reveal nothing, that an agenda takes only whole bundles that can open unless the chair insists, and what happens with stale screens, races, lost replies and crashes. One test plays a conference at random against a plain model. `stet test --scripts` runs the built server with 193 delegations and 120 articles.

## What it doesn't protect against
- Chairs are trusted. One could seat a second account of their own in a delegation, though each answer shows who gave it. Any chair can demote or disable another.
- Delegations may infer something from what the chair puts on an agenda, or leaves off. One that watches its own network traffic can tell when something was saved, though not what.
- The data on the server's disk isn't encrypted.

## The code
Start with share/readiness.stet and share/splitting.stet, which date the bundles. src/state.stet has the saved data and its rules, src/access.stet says who may read an answer, and src/secrecy.stet has the proofs of secrecy. The other files in src/ export what the screens in site/src/ call.

The page uses Stet's data table, sortable list, comboboxes, dialogs, menus, tabs, toasts, tooltips and icons. It leaves out three parts that might have fitted:
- The board isn't a data table, since each row is a block with lists and a calendar in it, in an order that the dates decide.
- Bundles aren't made on extra/sortable's board, since their articles keep the treaty's order, and a form can show a bundle's date before it's saved.
- They aren't drawn by extra/tree_view, since they have only one level, and the chair needs to see all of it.

## Putting it online
Stet's pages are experimental.

For a hosting service, run `stet release --verify --target x86_64-linux-gnu` and then `stet deploy docker`, which adds a Dockerfile and out/backup. Ship everything in out/, and give it these settings. `stet doc DEPLOY BACKUPS` has the rest.
- HOST=0.0.0.0 serves other machines, and PORT is 8080 by default. HOSTS lists the names that people call it by, separated by commas, such as notes.example.com or a router's nas.lan or nas.fritz.box. The server refuses any other, apart from an address or a local name such as localhost.
- STET_BEHIND_PROXY=https says that a proxy in front of it handles TLS. With no proxy, as on a local network, set it to `none`. Passwords and cookies then travel unencrypted.
- DATA is the folder that it saves in, which has to be on a disk that lasts. After the first start, set DATA_THERE=1, so that it won't start empty if that disk is missing. Back it up with `out/backup --from FOLDER --to NEW_FOLDER`, and never with cp.
- ADMIN_EMAIL and ADMIN_PASSWORD add a chair. Use an address that's yours, since its mail can reset the password. If no chair can sign in, a new address adds another.
- SMTP is the mail relay's HOST:PORT, and SMTP_LOGIN is user:password@HOST if it needs a login. MAIL_FROM is the sender's address, and SITE_URL is where a mail's links lead.
