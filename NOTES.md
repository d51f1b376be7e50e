# Notes

## Open questions
There are none.

## Rules that always hold

### Who may see and do what
- **A chair** keeps the articles, the delegations and the seats, reads every answer and who gave it, makes bundles, publishes agendas, carries their business over, reminds delegations and marks them absent. Nobody else can.
- **A delegate** sits in one delegation, and answers for it. They see the list of articles, their own delegation's answers and the published agendas.
- **Someone with no seat** sees nothing of the conference.
- People come by invitation alone. Those who joined by themselves before that rule keep their accounts and seats.
- Wherever an answer's author is named, their address is shown too, since two accounts can share a name. A delegation gets no list of delegates.
- A delegation never sees another's answers, who gave them, the chair's bundles, or a date that's worked out from them. It learns only what the chair publishes.
- Only chairs and a delegation's own delegates learn that it's absent, was reminded or owes anything, by screen or by mail.
- Only a delegation's own delegates can give or change its answers. The chair can't.
- A chair sits in no delegation.

### Dates
- A delegation marks each article as ready, as awaiting word by a date, or as of no concern.
- A bundle's date is the latest date given by any concerned delegation for any of its articles.
- One missing answer leaves a bundle undated.
- A bundle is only called ready if nobody is waiting on any of it.
- A date that has passed is overdue, and doesn't make anyone ready. It still counts as a date, and a bundle that could otherwise open is listed apart, under "Word overdue".
- Every split that helps is suggested, and no other. A split helps in one of two ways, which are shown in this order:
  1. The rest would come under "Can open" on an earlier day than the whole bundle, counting from today. Anything with a missing answer or overdue word has no such day, so any day is earlier.
  2. The rest has overdue word but no missing answer, and the whole is undated, or is dated after both today and the rest.
- A bundle that can open today gets no suggestion.

### Colleagues' answers
- No delegate overwrites a colleague's new answer that their screen hasn't shown them. What counts as seen is whatever was saved when they opened "Our answers", what they've saved from that screen, and what a refusal has shown them.
- If a press would replace anything else, nothing is saved. They're shown each of its articles that has changed, on whatever page, with its answer, date, remark and author. Their ticks stay, and pressing again saves, unless there's a newer change.
- "Awaiting…" shows the same in its dialog, and keeps what was typed. "Save" then replaces just what was shown, and "Cancel" leaves it.
- A delegate is never stopped by an answer that they saved from the same screen.

### Absence
- A delegation **owes** an answer on an open article if its answer is missing or its word is overdue.
- What an absent delegation owes is set aside, as if those articles didn't concern it. This is the only exception to the rules on missing answers and overdue word. Dates, the board's sections, splits, the calendar, a new bundle's date, drafts and the need to insist all follow what still counts.
- Nothing else is set aside: never a date that's today or later, and never anything of a delegation that's present.
- If every delegation is absent, everything is undated.
- On the board and in a draft, each bundle or lone article names as "Absent" just the delegations that have something set aside on it.
- Absence changes no saved answer and no published agenda, takes away nobody's access, and sends no mail.
- Only a chair can mark a delegation absent. If a ticked delegation's answers have changed since the chair's screen showed them, nobody is marked.
- Absence ends when the chair ends it, or as soon as the delegation gives or takes back any answer.

### Reminders
- Each of the delegation's delegates who can sign in gets a mail of their own. It names the delegation, counts its missing and its overdue answers, says if it's marked absent, and links to its answers. It names no article.
- A delegation is skipped if it owes nothing, has nobody to mail, or was reminded less than six hours ago. The chair is told who was reminded, and who was skipped, with the first of those reasons that applies.
- A mail that's still waiting to go isn't sent to someone who has since lost that seat or been disabled.
- If mail isn't set up, a reminder is refused, and none is recorded.

### Bundles and agendas
- An article is in at most one bundle, and a bundle has at least two articles.
- A bundle is added to an agenda whole, or not at all.
- The chair may open something early, but only by saying so. Nothing else is added to an agenda before it can open.
- A published agenda changes only when the chair publishes it again, carries business over to it or withdraws it, and never once its day has passed, whatever the time zone is set to afterward.
- No change of time zone fixes an agenda unless the chair agreed to that for its day. If the new zone would fix any that can still be changed, nothing is saved until they confirm. The question names each such day, and says that this can't be undone. If by then the change would fix a day that wasn't named, they're asked again. Any other change of zone saves at once.
- A warning on an agenda names articles as that agenda lists them, by its numbers and in its order. Where it lists two articles under one number, the listed title is added.
- Nobody overwrites a colleague's change that they haven't seen.

### Carrying over
- A chair can carry over from today's agenda or an earlier one, to a later day that hasn't passed. That day's agenda is published at once, with just the items that they were shown.
- An item is unfinished if any of its articles is still open. Those articles go over as they're now numbered, titled and bundled. One that's been concluded or removed is never added.
- An article that has since been bundled brings the rest of its bundle, and the chair is shown which articles come along.
- Something that can't open on the chosen day goes over only if the chair says so when asked, as in a draft.
- If the chosen day already has some of a bundle that has to go over, nothing is published, and the chair is told what's in the way.
- The items keep their order, and the parts of one that has been split go in the treaty's order. Anything whose open articles are all on that day already is skipped.
- They go ahead of the day's own items, which keep their order and their note. A new agenda has no note.
- Carrying over takes nothing off any agenda, and the one that it came from stays as it was.
- If there's nothing to carry over, or it can't be done, nothing is published, and the chair is told why.

## Other rules that a user would notice
- Days are those of the conference's time zone, which is UTC until the chair sets it.
- An agenda that's fixed by an earlier time zone is still shown as today's, but can't be revised or withdrawn, and nor can one be published for an earlier day. Everything else follows the new zone.
- If the chair declines a change of time zone, the form keeps what they typed, unsaved.
- Articles are numbered as 12, 12 bis, 12 ter and so on, up to 12 octies. No two share a number, and no two delegations share a name.
- Each of Unicode's space separators is read as an ordinary space, anywhere in a pasted article's line. So is any other whitespace within the line.
- A pasted "bis" or the like may be in any case, with no space before it, and with any dots, colons, dashes or round brackets around it. Only those and spaces end the word. A bracket that opens after it belongs to the title.
- An address is only invited once. Until it has accepted, the chair can send it a new link, which ends the old one and keeps its seat.
- A delegation's count of delegates takes in only those who can sign in, so not those who are disabled or haven't accepted.
- Something undated is shown as "Not before" the latest date that counts on it, if that's after today. Those with no such date come first, then the soonest, with ties in the treaty's order.
- Marking or ending an absence is also refused if another chair has just done either to one of those delegations. Every name under "Absent" is spelled out, however many there are.
- "By delegation" shows who's absent and when each was last reminded. It and the grid count and show an absent delegation's answers as they are. Its delegates see a notice with their answers.
- Giving the same answer again ends an absence, and counts as a change to the delegation's answers. So does an answer that's given and then taken back. A save that's refused doesn't, and nor does taking back an answer that was already missing.
- A reminder says how things stood when the chair sent it, even if the mail is held up. The six hours count from then. A mail is tried for three days, and the delegate's seat and account are looked at on each try. The chair isn't told if it never goes.
- Removing a delegation frees its seats. A delegate who is made a chair gives up their seat.
- A delegation can't await word by a day that has passed. It can take an answer back, which leaves it missing.
- A change that comes while "Our answers" is open stops the first press on that article, even if its row is in view, and however long ago it came. So does an answer that's taken back, one from the delegate's own other screen, a new number or title, a new name for their delegation, or a move to another.
- Removing an article or a delegation deletes its answers. Editing an article's number or title keeps them.
- A bundle that's left with one article is dissolved. An article in no bundle is dated by itself.
- The chair can make either of a bundle's splits. "Sooner if split" counts bundles, and the calendar stripes the days on which the rest could open and the whole couldn't.
- With no delegations, everything is undated. A new delegation leaves everything undated until it answers or is marked absent. An article that concerns nobody is ready.
- Each day has at most one agenda, with at least one item and no article twice. A new version may keep an item that was already on it, whatever has happened on the board since.
- The chair's grid of answers is one list with no pages, and one tab stop. The arrow keys, a click or a tap choose an answer, even a missing one. It's kept in view, and the lines under the grid say who gave it.
- A draft agenda isn't saved. The page asks before leaving one that the chair has changed, though a phone may not ask at a reload. It shows the whole of the version that it would replace.
- Carrying over offers tomorrow for today's agenda, and today for an earlier one. An agenda that's fixed by an earlier time zone can be carried over from, but not to.
- Carrying over names what's skipped or in the way as the chosen day's agenda lists it.
- Items that have since been bundled together go over once, in the place of the first. Carrying over is refused if the items, which of them are early, or the chosen day's agenda have changed since the chair was shown them.
- The chair can mark a bundle or a lone article as concluded. Its articles then leave the board and the delegations' lists. One that's reopened stands alone, with the answers that it had.
