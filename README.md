# Waiting on Capitals

A board for a treaty conference. Each delegation marks every article as ready, as awaiting word by a date, or as of no concern. The chair bundles articles, sees the earliest day that each bundle can open and where a split would help, and publishes each day's agenda. "Carry over", on today's agenda or an earlier one, puts what's unfinished first on another day. Under Answers, by delegation, they can remind those who owe answers, or mark them absent and go on without them. Delegations see only their own answers and those agendas. NOTES.md has the rules.

    ADMIN_EMAIL=you@example.com ADMIN_PASSWORD=a-long-password stet run --watch

Open http://127.0.0.1:8081 and sign in, as the chair. Under Setup, paste in the articles and the delegations, and invite the delegates. `stet run` prints their mail. Nobody can join without an invitation. This needs Node 22.15 or later.

In a pasted line, if the whole word after the digits is one of bis to octies, it's part of the article's number. So "10 Ter Apel declaration" becomes Article 10 ter, and a title that begins with such a word has to be put right by editing the article.

A delegate's save is refused if it would replace a colleague's change that they haven't seen. They're shown that change, and can then press again. The program can't know what they've read, so **whatever was already saved when they opened "Our answers" counts as seen,** even on a page of the list that they never turned to. Reloading the screen, or leaving it and coming back, opens it afresh.

## What's proved
`stet prove` shows these for every input, within these limits:
- The proofs stop at the server's replies. Where a rule speaks of what someone saw, chose, agreed to or insisted on, it goes by what their request says. That the page shows the replies and sends the right requests is only tested.
- They don't show that a fair request is accepted, and say nothing of one that panics.
- They take today's date and the workings of the store as given.

**The board:**
- Each open article is on it exactly once, with the other open articles of its bundle or else alone.
- An absent delegation's missing answers and overdue word are set aside, and the rest of this list goes by what still counts. Each bundle names as absent just those who have something set aside on it.
- Whoever is absent, no bundle is dated before word that's still to come, or passes over the missing answer or the overdue word of a delegation that's present.
- A bundle's date is the latest that any delegation gave for any of its articles, and one missing answer leaves it undated. So does having no delegation present. The soonest come first.
- An undated bundle is "Not before" the latest date given, if that's after today. Those with no such date come first, and then the soonest. That ties keep the treaty's order is only tested.
- A bundle is "Undated" if an answer is missing. Otherwise it's "Later" if any word is due after the day being planned, "Word overdue" if any was due before today, and else "Can open".
- Each bundle lists just the delegations that haven't answered or are awaiting word, each under what it said.
- Every split that helps is suggested, and no other, with the date that the rest would have. NOTES.md gives the two ways of helping, and the splits come in that order.

**Answers:**
- Only a delegation's own delegates can give, change or take back its answers. Removing an article or a delegation may also delete its answers.
- An accepted save changes just the answers that were asked for, and nothing else but that delegation's own attendance.
- A save is refused if one of those answers has changed since the delegate saw it. That's proved of the answer and its date, but not of its remark. What counts as seen is up to the page, and is only tested.

**Absence and reminders:**
- Only a chair can mark a delegation absent, record a reminder, or end another delegation's absence.
- A delegation's absence ends whenever it changes its answers. That its delegates have no other way to end it is only tested.
- Nobody is marked absent if one of the chosen delegations has changed its answers since the chair saw them.
- Marking or ending an absence changes nothing else, and no other delegation. Delegates get a notice with their answers just when their delegation is absent.
- A delegation's reminder is only queued for its own delegates, with its own name, counts and absence. None is queued if it owes nothing, or was reminded less than six hours before.
- Each mail goes to one person, who was found to hold that seat and to be able to sign in.
- The rest is only tested: that just the chosen delegations are reminded, that everyone who should get a mail does, its wording, and that the seat is looked up again at each try.

**Agendas:**
- An agenda changes only when a chair publishes its next version, carries business over to it or withdraws it. It never changes along with the articles, delegations, seats, bundles, absences or time zone.
- Nobody can change an agenda once its day has passed, even by setting the time zone back.
- A change of zone only fixes a day that has passed in the old zone or the new. It only fixes an agenda if the chair agreed to that for its day.
- Publishing saves the items that the chair chose, over a version that they had seen. Readers are sent the items as they were saved.
- Each new item is a whole bundle or a lone article, and can open that day unless the chair insists. That the item has its bundle's or its article's title is only tested.

**Carrying over:**
- It only goes from today's agenda or an earlier one, to a later day that hasn't passed. No other day's agenda changes.
- That day then has the items that the chair was shown, and after them all that it had, in their order. It keeps its note, and a new agenda has none.
- Each item that's added has an article from the old agenda. It's a whole bundle or a lone article, and can open that day unless the chair insists.
- Each article that's added is open, wasn't on that day already, and has the number and title that it has now.
- Every open article of the old agenda is then on that day.
- The order of the items that go over, that none goes twice, and the reasons for a refusal are only tested.

**Who may see and do what:**
- Only a chair can change the conference, articles, delegations, seats, bundles or agendas. That only a chair can invite someone, disable them or make them a chair is only tested.
- A request to join without an invitation always fails, and signs nobody up.
- An invitation doesn't change the name or the seat of anyone who already has a name in the list of people. That it leaves their role alone is only tested.
- Apart from what the chair publishes, a delegate is told nothing of the bundles, or of another delegation's answers, who gave them, its absence or its reminders. Whatever those are, the delegate gets the same replies and refusals on reading their account, their answers or the agendas, and on giving or taking back an answer. That someone with no seat can't read the agendas is only tested.
- The address shown with each of a delegation's answers is that of the account that gave it.

**If you add code,** two of those guarantees need care:
- The proofs of secrecy name today's calls. In a new one, the compiler only lets a chair read the bundles, the reminders' times, or another delegation's answers or absence. That's as good as the few functions in src/hidden.stet, and doesn't stop a chair's call from saving a secret where delegates can read it.
- The compiler stops new code from changing an agenda or the time zone, unless it's in src/state.stet, its parts, or a file that already does so: src/agendas.stet, src/carrying.stet or src/conference.stet.

## What's checked on every change
The store refuses a change that would put an article in two bundles, leave a bundle with fewer than two or with a concluded one, seat a chair, let a delegate set someone else's name, or leave a seat, a bundle or an answer that refers to something that has gone. The same goes for a record of absence or of a reminder.

## What's only tested
- **A conference played at random,** against a plain model. Delegations come and go or are marked absent, delegates move, days pass, and the time zone changes. The two have to accept the same requests, and show the same board, grid, answers and agendas. This covers that fair requests are accepted, that no agenda has an article twice, and what splitting, concluding, removing and carrying over do.
- **Two colleagues,** whose presses are played at random on a list of two pages. A press has to be refused just if it would replace a change that the screen hasn't shown, and the refusal has to show that change. Other scenes have slow saves, lost replies and reopened articles.
- **An agenda's warning,** after articles are renumbered and retitled at random. It has to name them as that agenda lists them.
- **Access.** Every route refuses a delegate unless it's on a short list. Scenes that are played twice, with and without a secret, check that the chair's other changes don't give it away.
- **Reminders,** with a relay that's down, a restart, two chairs at once, and no mail settings.
- **Pasting.** Headings that are drawn at random, with any marks around their "bis", are read back. So are lines with each of Unicode's space separators.
- **The page,** against the real server, along with today's date, the calendar's stripes, the grid's keys, the question about a time zone, carrying over by keyboard and in a phone's window, stale screens, unsaved drafts, races, lost replies and crashes.
- **Size.** `stet test --scripts` runs the built server with 193 delegations and 120 articles, and checks that marking two absent leaves the board as removing them would. It then carries the whole treaty over.

## What it doesn't protect against
- Anyone who joined before invitations were needed still has their account, until a chair disables it.
- Chairs are trusted. One could seat a second account of their own in a delegation, even under a real delegate's name. Only the address beside its answers would give it away. Any chair can demote or disable another.
- Delegations may infer something from what the chair puts on an agenda, or leaves off. One that times the server's replies may be able to tell when something was saved, though not what.
- Mail isn't private, so whoever handles a reminder learns how much that delegation owes, and whether it's absent. One that's already being handed to the relay can't be stopped, and a crash just then may send it twice.
- The server's clock is trusted. Setting that back would reopen a past agenda.
- The data on the server's disk isn't encrypted.

## The code
Start with share/readiness.stet and share/splitting.stet, which date the bundles. src/board_claims.stet says what's proved of the board. src/state.stet has the saved data and its rules, src/hidden.stet and src/access.stet say who may read the bundles, the answers and the attendance, and src/secrecy.stet has the proofs of secrecy. The other files in src/ export what the screens in site/src/ call.

The page uses Stet's data table and its grid, sortable list, comboboxes, dialogs, menus, tabs, toasts, tooltips and icons. It leaves out four parts that might have fitted:
- The board isn't a data table, since each row is a block with lists and a calendar in it, in an order that the dates decide.
- Bundles aren't made on extra/sortable's board, since their articles keep the treaty's order, and a form can show a bundle's date before it's saved.
- They aren't drawn by extra/tree_view, since they have only one level, and the chair needs to see all of it.
- A colleague's change isn't shown in a toast, which holds only a line of text.

## Putting it online
Stet's pages are experimental.

For a hosting service, run `stet release --verify --target x86_64-linux-gnu` and then `stet deploy docker`, which adds a Dockerfile and out/backup. Ship everything in out/, and give it these settings. `stet doc DEPLOY BACKUPS` has the rest.
- HOST=0.0.0.0 serves other machines, and PORT is 8080 by default. HOSTS lists the names that people call it by, separated by commas, such as notes.example.com or a router's nas.lan or nas.fritz.box. The server refuses any other, apart from an address or a local name such as localhost.
- STET_BEHIND_PROXY=https says that a proxy in front of it handles TLS. With no proxy, as on a local network, set it to `none`. Passwords and cookies then travel unencrypted.
- DATA is the folder that it saves in, which has to be on a disk that lasts. After the first start, set DATA_THERE=1, so that it won't start empty if that disk is missing. Back it up with `out/backup --from FOLDER --to NEW_FOLDER`, and never with cp.
- ADMIN_EMAIL and ADMIN_PASSWORD add a chair. Use an address that's yours, since its mail can reset the password. If no chair can sign in, a new address adds another.
- SMTP is the mail relay's HOST:PORT, and SMTP_LOGIN is user:password@HOST if it needs a login. MAIL_FROM is the sender's address, and SITE_URL is where a mail's links lead.
