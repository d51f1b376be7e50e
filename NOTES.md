# Notes

## Open questions
There are none.

## Rules
Each subject begins with the rules that must always hold. Those marked "Also" are the others that a user would notice, and that neither SPEC.md nor README.md gives.

### Who may see and do what
- Only a chair keeps the articles, delegations, seats, bundles and agendas, reminds delegations and marks them absent. A chair reads every answer and who gave it, and sits in no delegation.
- Only a delegation's own delegates can give or change its answers. A delegate sits in one, and sees the articles, their delegation's answers and the published agendas, but no list of delegates. Someone with no seat sees nothing of the conference.
- Apart from what the chair publishes, no screen or mail tells a delegation of the bundles, of a date that's worked out from others' answers, or of another delegation's answers, their authors, its absence, its reminders or what it owes.
- People come by invitation alone.
- An answer's author is never named without their address, since two accounts can share a name.
- *Also:* An address is only invited once, unless that invitation is deleted. Until it's accepted, the chair can send a new link, which ends the old one and keeps the seat.
- *Also:* A delegate loses their seat if they're made a chair, or their delegation is removed. One who is disabled keeps it, but a delegation's count of delegates takes in only those who can sign in.

### Dates and splits
- A bundle's date is the latest that any concerned delegation gave for any of its articles. One missing answer leaves it undated, and it's only called ready if nobody is waiting on any of it.
- A date that has passed is overdue. It still counts as a date, and makes nobody ready. So a bundle is "Undated" if an answer is missing, or else "Later" if word is due after the day being planned, or else "Word overdue" if any was due before today, and otherwise "Can open".
- Every split that helps is suggested, and no other, so a bundle that can open today gets none. A split helps in one of two ways, which are shown in this order:
  1. The rest would come under "Can open" on an earlier day than the whole, counting from today. Anything with a missing answer or overdue word has no such day, so any day is earlier.
  2. The rest has overdue word but no missing answer, and the whole is undated, or is dated after both today and the rest.
- *Also:* An article in no bundle is dated by itself, and one that concerns nobody is ready. With no delegations, everything is undated.
- *Also:* Something undated is "Not before" the latest date that counts on it, if that's after today. Those with no such date come first, then the soonest, with ties in the treaty's order.
- *Also:* The chair can make any split that's suggested. "Sooner if split" counts bundles, and the calendar stripes the days on which the rest could open and the whole couldn't.

### Colleagues' changes
- Nobody overwrites a colleague's change that they haven't seen.
- A delegate has seen what was saved when they opened "Our answers", what they've saved from that screen, and what a refusal has shown them. None of that stops them. If a press would replace anything else, nothing is saved. They're shown each changed article, on whatever page, with its answer, date, remark and author. Their ticks stay, and pressing again saves, unless there's a newer change.
- "Awaiting…" shows that refusal in its dialog, and keeps what was typed. "Save" then replaces just what was shown, and "Cancel" leaves it.
- Nobody is marked absent if a ticked delegation's answers have changed since the chair's screen showed them.
- *Also:* A change stops a delegate's first press however long ago it came, even if its row is in view. So does an answer that's taken back, one from their own other screen, a new number or title, a new name for their delegation, or a move to another.
- *Also:* A chair is stopped from marking or ending an absence if another has just done either to one of those delegations. They're stopped from carrying over if the items, which of them are early, or the chosen day's agenda have changed. A draft shows the whole of the version that it would replace.

### Absence
- A delegation **owes** an answer on an open article if its answer is missing or its word is overdue. What an absent one owes is set aside, as if those articles didn't concern it, and nothing else ever is. Every date, section, split, calendar and draft goes by what still counts. If every delegation is absent, everything is undated.
- On the board and in a draft, each bundle or lone article names as "Absent" just the delegations that have something set aside on it, however many there are.
- Absence changes no saved answer, takes away nobody's access, and sends no mail. It ends when the chair ends it, or as soon as the delegation gives or takes back any answer.
- *Also:* Giving the same answer again counts as a change that ends an absence, and so does giving one and taking it back. A refused save doesn't, and nor does taking back an answer that was missing.
- *Also:* The grid and "By delegation" show who's absent, and count their answers with nothing set aside.

### Reminders
- Each of a delegation's delegates who can sign in gets a mail of their own. It names the delegation, counts its missing and its overdue answers, says if it's marked absent, and links to its answers. It names no article.
- A delegation is skipped if it owes nothing, has nobody to mail, or was reminded less than six hours ago. The chair is told who was reminded, and who was skipped, with the first of those reasons that applies.
- A waiting mail isn't sent to someone who has since lost that seat or been disabled. If mail isn't set up, a reminder is refused, and none is recorded.
- *Also:* A reminder says how things stood when the chair sent it, and is tried for three days. The six hours count from that moment, which "By delegation" shows.

### Bundles and agendas
- An article is in at most one bundle, and a bundle has at least two, so one that's left with a single article is dissolved.
- A bundle goes on an agenda whole or not at all, and nothing is added before it can open unless the chair says so when asked. That holds in a draft and in carrying over.
- A published agenda changes only when the chair publishes it again, carries business over to it or withdraws it. It's **fixed** once its day has passed, whatever the time zone is set to afterward.
- A change of time zone that would fix an agenda saves nothing until the chair confirms. The question names each such day, says that this can't be undone, and is asked again if another day would be fixed by then. Any other change of zone saves at once.
- A warning on an agenda names articles by that agenda's numbers and in its order. Where it lists two under one number, the listed title is added.
- *Also:* Each day has at most one agenda, with at least one item and no article twice. A new version may keep an item that it had, whatever has happened on the board since.
- *Also:* A draft isn't saved. The page asks before leaving one that's been changed, though a phone may not ask at a reload.
- *Also:* Days are those of the conference's time zone, which is UTC until the chair sets it. An agenda that an earlier zone fixed may still be shown as today's, and be carried over from, but nothing can be published or carried over to that day or an earlier one. If the chair declines a change of zone, the form keeps what they typed.

### Carrying over
- A chair can carry over from today's agenda or an earlier one, to a later day that hasn't passed. That day's agenda is published at once, with just the items that they were shown, and then its own in their order. It keeps its note, and a new agenda has none. Nothing is taken off any agenda.
- What goes over is the old agenda's open articles, as they're now numbered, titled and bundled. The items keep their order, and the parts of a split one go in the treaty's order. An article that has since been bundled brings the rest of its bundle, and the chair is shown which come along.
- Anything whose open articles are all on that day already is skipped. If there's nothing left to go, the day has only part of a bundle that has to, or it can't be done, nothing is published, and the chair is told why.
- *Also:* The dialog offers tomorrow for today's agenda, and today for an earlier one. It names what's skipped or in the way as the chosen day lists it. Items that have since been bundled together go once, in the place of the first.

### Articles, delegations and answers
- *Also:* Articles are numbered as 12, 12 bis, 12 ter and so on, up to 12 octies. No two share a number, and no two delegations share a name.
- *Also:* In a pasted article, any whitespace within the line is read as a space. A "bis" or the like may be in any case, with no space before it, and with dots, colons, dashes or round brackets around it. Only those and spaces end the word, and a bracket that opens after it belongs to the title.
- *Also:* Removing an article or a delegation deletes its answers. Editing an article keeps them, and so does concluding it. One that's reopened stands alone.
- *Also:* A delegation can't await word by a day that has passed. It can take an answer back, which leaves it missing.
- *Also:* The chair's grid of answers has no pages, and is one tab stop. The arrow keys, a click or a tap choose an answer, even a missing one. It's kept in view, and the lines under the grid say who gave it.
