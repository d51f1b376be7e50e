# Notes

## Open questions
- **What does a date mean once it has passed?** The brief doesn't say. Here it still counts as a date, but nobody is taken to be ready until they say so. A bundle that could otherwise open is listed apart, under "Word overdue".
- **May the chair open something before its date?** Here they may, since one silent delegation could otherwise block the conference. They have to say that they mean it.
- **May the chair see who gave which answer?** Here they may, since they need to know whom to ask.
- **Has a day passed, if a change of time zone brings it back?** Here it has, but only for an agenda that was already published for it, and for the days before that one. So a chair who picks a zone that's ahead by mistake may fix today's agenda early, and across the date line even tomorrow's. They aren't warned, and can't undo it. The alternatives are to ask first, or to go by the new zone alone.
- **Should a delegation be able to see who sits in it?** Here it can't, and an answer shows only its author's name, which two accounts can share. So a chair can seat a second account under a real delegate's name, and answer as them. The alternative is to show a delegation its delegates' addresses, and each answer's.
- **Should strangers be able to join?** Here anyone with an address can, with no limit on how many, and each is added to the chair's list of people. They see nothing until they're seated. The alternative is invitations alone, by share/joining.stet.

## Rules that always hold

### Who may see and do what
- **A chair** keeps the articles, the delegations and the seats, reads every answer, makes bundles and publishes agendas. Nobody else can.
- **A delegate** sits in one delegation, and answers for it. They see the list of articles, their own delegation's answers and the published agendas.
- **Someone with no seat** sees nothing of the conference.
- A delegation never sees another's answers, the chair's bundles, or a date that's worked out from them. It learns only what the chair publishes.
- Only a delegation's own delegates can give or change its answers. The chair can't.
- A chair sits in no delegation.

### Dates
- A delegation marks each article as ready, as awaiting word by a date, or as of no concern.
- A bundle's date is the latest date given by any concerned delegation for any of its articles.
- One missing answer leaves a bundle undated.
- A bundle is only called ready if nobody is waiting on any of it.
- Every split that helps is suggested, and no other. A split helps in one of two ways, which are shown in this order:
  1. The rest would come under "Can open" on an earlier day than the whole bundle, counting from today. Anything with a missing answer or overdue word has no such day, so any day is earlier.
  2. The rest has overdue word but no missing answer, and the whole is undated, or is dated after both today and the rest.
- A bundle that can open today gets no suggestion.

### Bundles and agendas
- An article is in at most one bundle, and a bundle has at least two articles.
- A bundle is added to an agenda whole, or not at all.
- Nothing is added to an agenda before it can open, unless the chair says so.
- A published agenda changes only when the chair publishes it again or withdraws it, and never once its day has passed, whatever the time zone is set to afterward.
- Nobody overwrites a colleague's change that they haven't seen.

## Other rules that a user would notice
- Days are those of the conference's time zone, which is UTC until the chair sets it.
- An agenda that's fixed by an earlier time zone is still shown as today's, but can't be revised or withdrawn. Everything else follows the new zone.
- Articles are numbered as 12, 12 bis, 12 ter and so on, up to 12 octies. No two share a number, and no two delegations share a name.
- A pasted "bis" or the like may be in any case, with no space before it, and with any dots, colons, dashes or round brackets around it. Only those and spaces end the word. A bracket that opens after it belongs to the title.
- An address is only invited once. Until it has accepted, the chair can send it a new link, which ends the old one and keeps its seat.
- A delegation's count of delegates includes those who are disabled or haven't accepted.
- Removing a delegation frees its seats. A delegate who is made a chair gives up their seat.
- A delegation can't await word by a day that has passed. It can take an answer back, which leaves it missing.
- Removing an article or a delegation deletes its answers. Editing an article's number or title keeps them.
- A bundle that's left with one article is dissolved. An article in no bundle is dated by itself.
- The chair can make either of a bundle's splits. "Sooner if split" counts bundles, and the calendar stripes the days on which the rest could open and the whole couldn't.
- With no delegations, everything is undated. A new delegation leaves everything undated until it answers. An article that concerns nobody is ready.
- Each day has at most one agenda, with at least one item and no article twice. A new version may keep an item that was already on it, whatever has happened on the board since.
- The chair's grid of answers is one list with no pages, and one tab stop. The arrow keys, a click or a tap choose an answer, even a missing one. It's kept in view, and the lines under the grid say who gave it.
- A draft agenda isn't saved. The page asks before leaving one that the chair has changed, though a phone may not ask at a reload. It shows the whole of the version that it would replace.
- The chair can mark a bundle or a lone article as concluded. Its articles then leave the board and the delegations' lists. One that's reopened stands alone, with the answers that it had.
