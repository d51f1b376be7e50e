# Waiting on Capitals

This is a web app for a treaty conference. Delegations often can't discuss an article until their governments send instructions, and the chair needs to know what can usefully be opened tomorrow.

Each delegation marks every article as ready, as awaiting word by a date, or as of no concern. The chair groups the articles that must be discussed together into a **bundle**. A bundle's date is the latest that any delegation gave for any of its articles, and one missing answer leaves it undated. The chair's board shows those dates, and suggests a **split** wherever taking one article out would let the rest begin sooner. The chair then publishes each day's agenda. A delegation sees only its own answers and those agendas.

## A first conference
You need Stet, and Node 22.15 or later. Start the server from this folder:

    ADMIN_EMAIL=chair@example.com ADMIN_PASSWORD=a-long-password stet run

It saves its data in the folder data/, and prints its mail instead of sending it.

1. Open http://127.0.0.1:8080, and sign in with that address and password. You're the chair.
2. Under Setup, press "Add articles", paste these lines, and press "Add".

       1 Scope
       2 Quotas
       3 Transfers

3. Go to Delegations, press "Add delegations", and add these in the same way.

       Chile
       Fiji

4. Nobody can get an account without an invitation. Go to People, press "Invite someone", and invite Ann, at ann@example.com, to Chile. Then invite Filipe, at filipe@example.com, to Fiji.
5. The server has printed a mail to each of them, with a link that begins `http://127.0.0.1:8080/reset#`. Open Ann's link, and set a password such as a-long-password. Press "Sign in with it", which signs the chair out, and sign in as ann@example.com.
6. Give Ann's answers from this table. Then do the same for Filipe, starting from his link.

   | Article | Ann, for Chile | Filipe, for Fiji |
   |-|-|-|
   | 1 Scope | Ready | No concern |
   | 2 Quotas | Awaiting… 4 March 2030 | Ready |
   | 3 Transfers | Ready | Awaiting… 11 March 2030 |

7. Sign out, and sign in as the chair. On the board, press "New bundle", name it "Catch limits", choose Quotas and Transfers, and save it. The board now shows this:

   | Section | What | Date |
   |-|-|-|
   | Can open | Scope | Ready now |
   | Later | Catch limits | From Mon, Mar 11, 2030 |

   Under Catch limits it says "Without Article 3, the rest could open on Mon, Mar 4, 2030."
8. Press "Split it off", and then "Split". Quotas can now open from 4 March, and Transfers from 11 March.
9. Press "Draft the agenda". Tomorrow's draft starts with what can open, which is Scope. Press "Publish". Ann and Filipe now find it under Agenda, each with their own answer beside the article.

As the conference goes on, the chair can do three more things:
- **Conclude** a bundle or an article, from its menu on the board. It then leaves the board and the delegations' lists.
- **Carry over** what's unfinished on today's agenda or an earlier one, which puts it first on a later day's.
- **Chase** the delegations that owe answers, under Answers and then "By delegation". The chair can remind them by mail, or mark them absent and go on without their missing answers and overdue word.

NOTES.md has the rest of the rules.

## What's proved
`stet prove` shows these for every input. The proofs stop at the server's replies, so what someone saw, chose or insisted on means what their request says. They don't show that a fair request is accepted or that none panics, and they take today's date and the workings of the store as given.

- **The board.** Each open article is on it once, with its bundle or alone. An absent delegation's missing answers and overdue word are set aside, and nothing else is. Each date is the latest that still counts, and the soonest come first. A missing answer, or having nobody present, leaves it undated. Each bundle is in the right section, names just the delegations that it's waiting on or going without, and is offered every split that helps, and no other.
- **Answers.** Only a delegation's own delegates can change its answers, apart from those that go with a removed article or delegation. A save changes just the answers that were asked for, and ends that delegation's absence if it changes any. It's refused if one of those answers or its date has changed since the delegate saw it, though that isn't proved of its remark. The address that they see with an answer is its author's.
- **Absence.** Only a chair can mark a delegation absent or end another's absence, and that changes nothing else. Nobody is marked if a chosen delegation has answered since the chair looked. Delegates get a notice just when their delegation is absent.
- **Reminders.** Only a chair can record one. It's only queued for the delegation's own delegates, with its own name, counts and absence, and never if it owes nothing or was reminded less than six hours before. Each mail goes to one person, who was found to hold that seat and to be able to sign in.
- **Agendas.** One changes only when a chair publishes, carries over or withdraws, and never once its day has passed. A change of time zone never reopens one, and only ends its day early if the chair agreed. Publishing saves the chosen items over a version that the chair had seen, and readers get them as they were saved. Each new item is a whole bundle or a lone article, and can open that day unless the chair insists.
- **Carrying over.** It goes from today's agenda or an earlier one to a later day, and changes no other. That day then has the items that the chair was shown, followed by its own, and keeps its note. Each added item has an article from the old agenda, and each added article is open, is new to that day and has its present heading. No open article is left behind.
- **Access.** Only a chair can change the conference, articles, delegations, seats, bundles or agendas. A request to join without an invitation fails, and signs nobody up. An invitation doesn't change the name or seat of anyone who is already listed by name.
- **Secrecy.** Apart from what the chair publishes, a delegate gets the same replies and refusals whatever the bundles are, and whatever another delegation's answers, their authors, its absence or its reminders are. That covers reading their account, their answers or the published agendas, and giving or taking back an answer.

Some rules aren't proved, but are checked on every change. The store refuses to put an article in two bundles, to leave a bundle with fewer than two articles or a concluded one, to seat a chair, to let a delegate set someone else's name, or to keep a seat, a bundle, an answer or a record of attendance that refers to something that has gone.

## What's only tested
`stet test --scripts` runs all of these.
- **The page** is tested against the real server, with stale screens, races, lost replies and crashes, by keyboard and in a phone's window. So is the example above. What counts as seen is up to the page, so two colleagues' presses are played at random.
- **A whole conference** is played at random against a plain model. That covers accepting fair requests, the order of ties on the board, items' titles, that no agenda has an article twice, the order of what's carried over, and what splitting, concluding and removing do.
- **Access** is tested on every route, which covers who can invite, disable or promote someone, and that someone with no seat can't read the agendas. Other scenes check that an invitation leaves a role alone, that a delegate can only end an absence by answering, and that the chair's other changes give no secret away.
- **Reminders** are tested for who gets one, for their wording, and for looking the seat up again at each try.
- **Wording and pasting** are tested too, which covers the reasons for a refusal, how a warning names renumbered articles, and how a pasted line is read.
- **Size** is tested on the built server, with 193 delegations and 120 articles.

Nobody has tried a screen reader, a real phone or restoring a backup.

## Limits
**A delegate's words can be lost, or reach the wrong people.**
- Whatever was saved when a delegate opened "Our answers" counts as seen, even on a page of the list that they never turned to, so they can replace it with no warning. Reloading the screen, or leaving it and coming back, opens it afresh.
- "Awaiting…" on several articles starts with a blank remark, and erases the ones that they had. "Ready", "No concern" and "Take back" erase a remark too. None of them warns.
- A delegate who is moved while "Awaiting…" is open can save it for their new delegation, whose delegates then read the remark. The first "Save" is refused, but the dialog names neither delegation.
- A search or a filter drops the ticks on the rows that it hides, and only the count of ticks shows it. That includes a row that's hidden because a colleague has just answered. The chair's list of delegations drops ticks too.

**What the chair pastes can be misread, with no warning.** Check the lists afterward, and edit what's wrong.
- Every line of a table of contents is taken for an article. "41 Scope ........ 12" keeps the dots and the page number in its title, and a title that wraps onto a line "1982 Convention" adds an Article 1982.
- A word from "bis" to "octies" after the digits is part of the number, so "10 Ter Apel declaration" becomes Article 10 ter. But "44 [bis] Transfers" and "45 nonies Fees" become plain Articles 44 and 45.
- A title loses its last full stop, as in "Relations with the U.N".
- Two delegations' names can look the same, as with an invisible space or another kind of apostrophe. The extra one never answers, which leaves everything undated.
- An agenda's note is cut at 2,000 characters, and is published that way.

**Some screens can mislead.**
- If a ticked delegation has just answered, "Mark absent" is refused without naming it. A second press marks it absent, though its new answer may never have been shown.
- A reminder counts as sent even if its mail never goes, and the chair isn't told.
- "Carry over" doesn't say which delegations are absent from an item, as a draft does. And if the chosen day has part of a bundle that has to go over, nothing goes until that day's agenda is revised.
- A concluded article stays on a later day's agenda with no mark, even in the version that carrying over publishes.
- A day's versions start again at 1 after a withdrawal, so an old printout can look like the later one.
- Searching People for a delegation finds nobody, though its delegates are listed.
- Once every article is concluded, delegates are told "The chair hasn't listed any articles yet."

**Some things have to be trusted.**
- A chair could seat a second account of their own in a delegation, even under a real delegate's name. Only the address beside its answers would give it away. Any chair can demote or disable another.
- Anyone who joined before invitations were needed keeps their account and seat, until a chair disables it.
- Delegations may infer something from what the chair puts on an agenda, or leaves off. One that times the server's replies may be able to tell when something was saved, though not what.
- Mail isn't private, so whoever handles a reminder learns how much that delegation owes, and whether it's absent. One that's already being handed to the relay can't be stopped, and a crash just then may send it twice.
- Setting the server's clock back would reopen a past agenda.
- The data on the server's disk isn't encrypted.

## The code
Start with share/readiness.stet and share/splitting.stet, which date the bundles. src/board_claims.stet says what's proved of the board. src/state.stet has the saved data and its rules, src/hidden.stet and src/access.stet say who may read the bundles, the answers and the attendance, and src/secrecy.stet has the proofs of secrecy. Most other files in src/ export what the screens in site/src/ call. Read AGENTS.md before you add code, since the proofs of secrecy cover only today's calls.

The page uses Stet's data table and its grid, sortable list, comboboxes, dialogs, menus, tabs, toasts, tooltips and icons. It leaves out four parts that might have fitted:
- The board isn't a data table, since each row is a block with lists and a calendar in it, in an order that the dates decide.
- Bundles aren't made on extra/sortable's board, since their articles keep the treaty's order, and a form can show a bundle's date before it's saved.
- They aren't drawn by extra/tree_view, since they have only one level, and the chair needs to see all of it.
- A colleague's change isn't shown in a toast, which holds only a line of text.

## Putting it online
Stet's pages are experimental.

For a hosting service, run `stet release --verify --target x86_64-linux-gnu` and then `stet deploy docker`, which adds a Dockerfile and out/backup. Ship everything in out/, and give it these settings. `stet doc DEPLOY BACKUPS` has the rest.
- HOST=0.0.0.0 serves other machines, and PORT is 8080 by default. HOSTS lists the names that people call it by, separated by commas, such as notes.example.com or a router's nas.lan or nas.fritz.box. The server refuses any other, apart from an address or a local name such as localhost.
- STET_BEHIND_PROXY=https says that a proxy in front of it handles TLS. With no proxy, as on a local network, set it to `none`. Passwords and cookies then travel unencrypted.
- DATA is the folder that it saves in, which has to be on a disk that lasts. After the first start, set DATA_THERE=1, so that it won't start empty if that disk is missing. Back it up with `out/backup --from FOLDER --to NEW_FOLDER`, and never with cp.
- ADMIN_EMAIL and ADMIN_PASSWORD add a chair. Use an address that's yours, since its mail can reset the password. If no chair can sign in, a new address adds another.
- SMTP is the mail relay's HOST:PORT, and SMTP_LOGIN is user:password@HOST if it needs a login. MAIL_FROM is the sender's address, and SITE_URL is where a mail's links lead.
