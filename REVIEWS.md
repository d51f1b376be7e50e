# Reviews

## 9 January 2027, at 0e88d4a
I read the server and the page, and tried them in scenes, on the built server and in Chromium:
- Carrying over with a slow preview, a lost reply and a crash, a double press, a withdrawal in between and the year 9999.
- Stale drafts and ticks, midnight under an open question, two chairs who disable or demote each other at once, a stranger, and what's sent to a delegate's open tab when something hidden changes.
- Odd pasted articles, names and addresses.
- 193 delegations and 120 articles, with titles and remarks at or near their longest, and a restart. Each of the chair's board, agenda and answers screens opened in under a second.

I found two bugs. Neither is in carrying over, and I saw no wrong date.

### Bugs

**1. After answering on several articles at once, a delegate's own corrections are refused.**
- **Input:** there are five articles, and Chile has one delegate. Nobody else does anything. On "Our answers" she ticks all five and presses "Ready". She then presses "No concern" on Article 2, on Article 3 and on Article 4, a few seconds apart.
- **Right:** all three are saved. NOTES.md only stops someone from overwriting a colleague's change that they haven't seen, and the only change here is her own. Marking everything and then the exceptions is the obvious way to answer on a long treaty.
- **What it did:** each press was refused with "That wasn't saved, because this has changed since you opened it", and all five stayed "Ready". Each row has to be pressed twice. Saving "Awaiting…" is refused in the same way, and if she doesn't repeat it, the chair takes Chile to be ready. It's the same five minutes later. After an hour, only the first row is refused.
- It also happens the other way round: tick all five, press "No concern" on Article 2, and then "Ready" for the five. That's refused.
- The first case was seen both in Chromium against the built server and in a scene, and the others in scenes.

**2. A pasted "bis" goes into the title if a typographic space follows it.**
- **Input:** under "Add articles", paste `7 bis Transfers` with an em space (U+2003) after "bis".
- **Right:** Article 7 bis, "Transfers". NOTES.md says that spaces end the word, and typeset drafts have such spaces.
- **What it did:** it saved Article 7, "bis Transfers", with no warning.
- The French `7 bis : Engins`, with a narrow no-break space (U+202F) before the colon, is also read as Article 7. With Article 7 on the line above, the whole paste is refused with "There's already an Article 7."

### For the owner to decide
I saw each of these. They may be what's wanted, but could hurt someone.

README.md or NOTES.md already names these:
- **A reminder that never goes counts as sent.** With the relay down, the chair is told that Chile was reminded, and a second try is skipped as too soon. They might then mark Chile absent for ignoring it.
- **One bundle can stop a whole carry-over.** Today has Article 5, Quotas and Article 1, and tomorrow has Article 6. Once 5 and 6 are bundled, Quotas and Article 1 can't go to tomorrow either, until its agenda is revised.
- **A chair can answer for a delegation,** by seating a second account in it. The address beside the answer is the only sign.
- **Setting the server's clock back reopens a past agenda.** I replaced the 11th's after the 13th had begun.
- **"10 Ter Apel declaration" is saved as Article 10 ter,** with no warning.

Neither names these:
- **"Carry over" doesn't say who's absent.** Fiji's word on Quotas is overdue, and Fiji is marked absent. The dialog lists Quotas with no mark, where a draft would name Fiji.
- **A concluded article stays on a later day's agenda with no mark,** for the chair and for delegates. Carrying over to that day publishes it again in the new version.
- **"Awaiting…" on several articles erases their remarks,** if its own is left blank. It doesn't warn.
- **A delegate who is moved while "Awaiting…" is open can save it for their new delegation.** The first "Save" is refused, but the dialog names neither delegation. The second filed a remark that was written for Chile under Fiji, whose delegates could read it.
- **A pasted title loses its last full stop,** so "Relations with the U.N." becomes "Relations with the U.N".
- **Two delegations' names can look the same,** as with "Chile" and "Chile" plus a zero-width space, or Côte d'Ivoire with each kind of apostrophe. The extra one never answers, which leaves everything undated.

## 9 January 2027, a second review, at 1494c50
I read the server and the page, and tried what the first review hadn't, on the built server and in Chromium:
- Lists that run past one page, ticks under a search or a filter, renumbering after publishing, a window 360 pixels wide, and browsers in other languages and time zones.
- Mail over SMTP to a local relay that puts off or rejects some addresses, and a stranger who asks to reset an invited address.
- Data saved by two earlier releases, a data file cut short, two servers on one folder, and restarts with other admin settings.
- 193 delegates who sign in and answer at once, and then 386 connections that follow changes. Reading the answers and saving one took at most 0.15 seconds. With 40 agendas published ahead, "Agenda" opened in about two seconds.

I found two more bugs, and saw both in Chromium. I didn't try backups, since `stet deploy docker` needs a tool that wasn't installed.

### Bugs

**1. "Select all" overwrites a colleague's new answer that was never on the screen, with no warning.**
- **Input:** there are 30 articles, and Chile, the only delegation, has two delegates. Ann opens "Our answers", sees on both pages that nothing is answered, and goes back to page 1. She ticks the box in the heading. Bo now saves "Awaiting…" on Article 28, by 18 January, with the remark "Minister objects". A few seconds later Ann presses "Select all 30", and then "Ready".
- **Right:** Ann is stopped, and Bo's answer stays. NOTES.md says "Nobody overwrites a colleague's change that they haven't seen", and she last saw Article 28 as "Not answered". She is stopped if Bo saves just after "Select all 30", or if she presses "Ready" on a single row that he has just changed.
- **What it did:** the first press saved all 30 as ready, and Bo's date and remark were lost. The chair's board then had Article 28 as able to open on the 10th. All that Ann's screen had shown of his answer was the counts at the top moving by one. A page has 25 rows, so most of a long treaty is open to this.

**2. After renumbering, the warning on the chair's agenda names the wrong article.**
- **Input:** Articles 1 Scope, 2 Quotas and 3 Transfers are ready, and on tomorrow's agenda. To make room for a new article, the chair renumbers Transfers as 4 and Quotas as 3. The delegation then awaits word on Quotas by 18 January. The chair opens "Agenda".
- **Right:** the warning points to Quotas, which that agenda still lists as Article 2.
- **What it did:** it listed "Article 2. Quotas" as "From Mon, Jan 18", and "Article 3. Transfers" as "Ready now". Right under those it said "Not everyone expects instructions on Article 3 by this day." A chair who goes by that takes off the wrong item.

### For the owner to decide
I saw each of these too, and none is in the list above.
- **"Awaiting…" doesn't show a colleague's answer that it's about to replace.** Bo saves the 18th and a remark while Ann is typing the 11th and her own. Her first "Save" is refused with "Please check it", but the dialog has only her entries, and covers his row. Her second erases his.
- **"Mark absent" doesn't say who has just answered.** With 30 silent delegations, the chair ticks two. One answers an article, and so moves to page 2, still ticked. The first press is refused without naming it, and the second marks it absent, though its new answer was never shown.
- **A search drops the ticks on the rows that it hides.** Search for Quotas and tick it, search for Inspection and tick it, and "Ready" saves just Inspection. The chair's list of delegations drops them too. Only the count of ticks shows it.
- **A pasted note is cut at 2,000 characters, and published so,** with no warning. A remark that's too long is refused instead.
- **A day's versions start again after a withdrawal.** Version 2 is withdrawn, and the next is version 1, so a printout of the old one looks like the later.
- **A real table of contents can be misread with no warning,** though Setup asks for one. "41 Scope ........ 12" keeps the dots and the page number in its title. A title that wraps onto a line "1982 Convention" adds an Article 1982. "44 [bis] Transfers" and "45 nonies Fees" become plain Articles 44 and 45.
- **"People" can't be searched by delegation.** Searching for one that's shown under "Seat" gives "No results".
- **Once every article is concluded,** delegates are told "The chair hasn't listed any articles yet."
