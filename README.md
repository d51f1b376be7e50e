# Waiting on Capitals

A board for a treaty conference. Each delegation marks every article as ready, as awaiting word by a date, or as of no concern. The chair bundles articles, sees the earliest day that each bundle can open and where a split would help, and publishes each day's agenda. "Carry over", on today's agenda or an earlier one, puts what's unfinished first on another day. Under Answers, by delegation, they can remind those who owe answers, or mark them absent and go on without them. Delegations see only their own answers and those agendas. NOTES.md has the rules.

    ADMIN_EMAIL=you@example.com ADMIN_PASSWORD=a-long-password stet run --watch

Open http://127.0.0.1:8081 and sign in, as the chair. Under Setup, paste in the articles and the delegations, and invite the delegates. `stet run` prints their mail. Nobody can join without an invitation. This needs Node 22.15 or later.

In a pasted line, if the whole word after the digits is one of bis to octies, it's part of the article's number. So "10 Ter Apel declaration" becomes Article 10 ter, and a title that begins with such a word has to be put right by editing the article.

## What's proved
`stet prove` shows these for every input. It takes the store's word for how its tables work, and says nothing of a call that panics.

**The board,** as the server works it out from the saved rows:
- Each open article is on it exactly once, with the other open articles of its bundle or else alone.
- An absent delegation's missing answers and overdue word are set aside, and the rest of this list goes by what still counts. Each bundle names as absent just those who have something set aside on it.
- Whoever is absent, no bundle is dated before word that's still to come, or passes over the missing answer or the overdue word of a delegation that's present.
- A bundle's date is the latest that any delegation gave for any of its articles, and one missing answer leaves it undated. So does having no delegation present. The soonest come first.
- One that's undated is "Not before" the latest date given, if that's after today. Those with no such date come first, and then the soonest. That ties keep the treaty's order is only tested.
- It's "Undated" if an answer is missing, and otherwise "Later" if any word is due after the day in question, "Word overdue" if any was due before today, and "Can open" if none of those is so.
- It lists just the delegations that haven't answered or are awaiting word, each under what it said.
- Every split that helps is suggested, and no other, with the date that the rest would have. NOTES.md gives the two ways of helping, and the splits come in that order.

**Answers:**
- No mutation lets anyone but a delegation's own delegates give or change its answers, or take them back, unless their article or their delegation is being deleted.
- A save that's accepted changes just the answers that were asked for, and nothing else but that delegation's own attendance. The delegate had seen whether each was missing, ready, of no concern or awaited, and by when.

**Absence and reminders:**
- No mutation lets anyone but a chair mark a delegation absent, record a reminder, or end another delegation's absence. That a delegate can only end their own by answering is only tested.
- Whenever a delegate changes their delegation's answers, its absence ends and their revision number goes up. Nobody is marked absent unless the request has the current number for each delegation that it lists. That the page sends the numbers of the answers that it showed is only tested.
- Marking or ending an absence changes just that, for just the delegations that were listed. A delegate's answers come with a notice just when their delegation is absent.
- A reminder is only queued for someone who sits in that delegation, with that delegation's own name, counts and absence. None is queued if it owes nothing, or was reminded less than six hours before.
- Each reminder has one recipient, who was found to hold that seat and to be able to sign in. Its wording, that they're looked up afresh at each try, and that everyone who should get one does are only tested.

**Agendas:**
- A mutation can only replace an agenda with its next version, or remove it, and never along with a change to the articles, delegations, seats, bundles, absences or time zone. Outside src/state.stet and its parts, the compiler lets only the exports that publish and withdraw edit one. No other file's export can call those, except the one that carries over, which publishes.
- Nobody can change one once its day has passed, even by setting the time zone back. Changing the zone fixes no day that hasn't passed in the old zone or the new.
- A change of zone only fixes an agenda if the request lists its day as agreed. Outside src/state.stet and its parts, the compiler lets no other export change the zone. That the page lists just the days that it asked the chair about is only tested.
- Publishing saves the items that the chair chose, over a version that they had seen. Each new item is a whole bundle or a lone article, and can open that day unless the chair insists. Readers are sent the items as they were saved. That an item has its bundle's or its article's title is only tested.

**Carrying over:**
- It only goes from today's agenda or an earlier one, to a later day that hasn't passed. No other day's agenda changes.
- That day then has the items that the request says the chair was shown, and after them all that it had, in their order. It keeps its note, and a new agenda has none.
- Each item that's added is a whole bundle or a lone article, has an article from the old agenda, and can open that day unless the chair insists. All its articles are open, weren't on that day already, and have the numbers and titles that they have now.
- Every open article of the old agenda is then on that day. The order of the items that go over, the reasons for a refusal, and that the page sends what it showed and insists only on what it asked about, are only tested.

**Who may see and do what:**
- No mutation lets anyone but a chair change the conference, articles, delegations, seats, bundles or agendas.
- A request to join always fails, and never gets as far as signing anyone up.
- An invitation doesn't change the name or the seat of anyone who already has a name in the list of people. That it leaves their role alone is only tested.
- A delegate's three queries and two saves give the same replies and refusals, whatever another delegation has answered, whoever answered for it, whether it's absent or was reminded, and whatever the chair has bundled. The address with each of their answers is that of the account that gave it. That includes the call that fetches their answers, whose reply or refusal is just what's worked out from the saved data and the accounts.
- Those proofs name today's exports. For any other, the compiler only lets a chair's call read the bundles, the reminders' times, or any answers or absence but the user's own. That's as good as the few functions in src/hidden.stet, and doesn't stop a chair's call from saving a secret where delegates can read it.

The proofs stop at the server's replies. They take today's date as given, and don't show that a fair request is accepted.

## What's checked on every change
The store refuses a change that would put an article in two bundles, leave a bundle with fewer than two or with a concluded one, seat a chair, let a delegate set someone else's name, or leave a seat, a bundle or an answer that refers to something that has gone. The same goes for a record of absence or of a reminder.

## What's only tested
- **A conference played at random,** against a plain model. Delegations come and go or are marked absent, delegates move, days pass, and the time zone changes. The two have to accept the same requests, and show the same board, grid, answers and agendas. This covers that fair requests are accepted, that no agenda has an article twice, and what splitting, concluding, removing and carrying over do.
- **Access.** Every route refuses a delegate unless it's on a short list. Scenes that are played twice, with and without a secret, check that the chair's other changes don't give it away.
- **Reminders,** with a relay that's down, a restart, two chairs at once, and no mail settings.
- **Pasting.** Headings that are drawn at random, with any marks around their "bis", are read back.
- **The page,** against the real server, along with today's date, the calendar's stripes, the grid's keys, the question about a time zone, carrying over by keyboard and in a phone's window, stale screens, unsaved drafts, races, lost replies and crashes.
- **Size.** `stet test --scripts` runs the built server with 193 delegations and 120 articles, and checks that marking two absent leaves the board as removing them would. It then carries the whole treaty over.

## What it doesn't protect against
- Anyone who joined before invitations were needed still has their account, until a chair disables it.
- Chairs are trusted. One could seat a second account of their own in a delegation, even under a real delegate's name. Only the address beside its answers would give it away. Any chair can demote or disable another.
- Delegations may infer something from what the chair puts on an agenda, or leaves off. One that times the server's replies may be able to tell when something was saved, though not what.
- Mail isn't private, so whoever handles a reminder learns how much that delegation owes, and whether it's absent. One that's already being handed to the relay can't be stopped, and a crash just then may send it twice.
- The server's clock is trusted. Setting that back would reopen a past agenda.
- The data on the server's disk isn't encrypted.

## The code
Start with share/readiness.stet and share/splitting.stet, which date the bundles. src/board_claims.stet says what's proved of the board. src/state.stet has the saved data and its rules, src/hidden.stet and src/access.stet say who may read the bundles, the answers and the attendance, and src/secrecy.stet has the proofs of secrecy. The other files in src/ export what the screens in site/src/ call.

The page uses Stet's data table and its grid, sortable list, comboboxes, dialogs, menus, tabs, toasts, tooltips and icons. It leaves out three parts that might have fitted:
- The board isn't a data table, since each row is a block with lists and a calendar in it, in an order that the dates decide.
- Bundles aren't made on extra/sortable's board, since their articles keep the treaty's order, and a form can show a bundle's date before it's saved.
- They aren't drawn by extra/tree_view, since they have only one level, and the chair needs to see all of it.

## Putting it online
Stet's pages are experimental.

For a hosting service, run `stet release --verify --target x86_64-linux-gnu` and then `stet deploy docker`, which adds a Dockerfile and out/backup. Ship everything in out/, and give it these settings. `stet doc DEPLOY BACKUPS` has the rest.
- HOST=0.0.0.0 serves other machines, and PORT is 8080 by default. HOSTS lists the names that people call it by, separated by commas, such as notes.example.com or a router's nas.lan or nas.fritz.box. The server refuses any other, apart from an address or a local name such as localhost.
- STET_BEHIND_PROXY=https says that a proxy in front of it handles TLS. With no proxy, as on a local network, set it to `none`. Passwords and cookies then travel unencrypted.
- DATA is the folder that it saves in, which has to be on a disk that lasts. After the first start, set DATA_THERE=1, so that it won't start empty if that disk is missing. Back it up with `out/backup --from FOLDER --to NEW_FOLDER`, and never with cp.
- ADMIN_EMAIL and ADMIN_PASSWORD add a chair. Use an address that's yours, since its mail can reset the password. If no chair can sign in, a new address adds another.
- SMTP is the mail relay's HOST:PORT, and SMTP_LOGIN is user:password@HOST if it needs a login. MAIL_FROM is the sender's address, and SITE_URL is where a mail's links lead.
