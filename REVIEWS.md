# Reviews

## 9 January 2027, at 0e88d4a
I read the server and the page, and tried them in scenes, on the built server and in Chromium:
- Carrying over with a slow preview, a lost reply and a crash, a double press, a withdrawal in between and the year 9999.
- Stale drafts and ticks, midnight under an open question, two chairs who disable or demote each other at once, a stranger, and what's sent to a delegate's open tab when something hidden changes.
- Odd pasted articles, names and addresses.
- 193 delegations and 120 articles, with titles and remarks at or near their longest, and a restart. Each of the chair's board, agenda and answers screens opened in under a second.

I found two bugs. Neither is in carrying over, and I saw no wrong date.

### Bugs

**1. After answering on several articles at once, a delegate's own corrections are refused.**
- **Input:** there are five articles, and Chile has one delegate. Nobody else does anything. On "Our answers" she ticks all five and presses "Ready". She then presses "No concern" on Article 2, on Article 3 and on Article 4, a few seconds apart.
- **Right:** all three are saved. NOTES.md only stops someone from overwriting a colleague's change that they haven't seen, and the only change here is her own. Marking everything and then the exceptions is the obvious way to answer on a long treaty.
- **What it did:** each press was refused with "That wasn't saved, because this has changed since you opened it", and all five stayed "Ready". Each row has to be pressed twice. Saving "Awaiting…" is refused in the same way, and if she doesn't repeat it, the chair takes Chile to be ready. It's the same five minutes later. After an hour, only the first row is refused.
- It also happens the other way round: tick all five, press "No concern" on Article 2, and then "Ready" for the five. That's refused.
- The first case was seen both in Chromium against the built server and in a scene, and the others in scenes.

**2. A pasted "bis" goes into the title if a typographic space follows it.**
- **Input:** under "Add articles", paste `7 bis Transfers` with an em space (U+2003) after "bis".
- **Right:** Article 7 bis, "Transfers". NOTES.md says that spaces end the word, and typeset drafts have such spaces.
- **What it did:** it saved Article 7, "bis Transfers", with no warning.
- The French `7 bis : Engins`, with a narrow no-break space (U+202F) before the colon, is also read as Article 7. With Article 7 on the line above, the whole paste is refused with "There's already an Article 7."

### For the owner to decide
I saw each of these. They may be what's wanted, but could hurt someone.

README.md or NOTES.md already names these:
- **A reminder that never goes counts as sent.** With the relay down, the chair is told that Chile was reminded, and a second try is skipped as too soon. They might then mark Chile absent for ignoring it.
- **One bundle can stop a whole carry-over.** Today has Article 5, Quotas and Article 1, and tomorrow has Article 6. Once 5 and 6 are bundled, Quotas and Article 1 can't go to tomorrow either, until its agenda is revised.
- **A chair can answer for a delegation,** by seating a second account in it. The address beside the answer is the only sign.
- **Setting the server's clock back reopens a past agenda.** I replaced the 11th's after the 13th had begun.
- **"10 Ter Apel declaration" is saved as Article 10 ter,** with no warning.

Neither names these:
- **"Carry over" doesn't say who's absent.** Fiji's word on Quotas is overdue, and Fiji is marked absent. The dialog lists Quotas with no mark, where a draft would name Fiji.
- **A concluded article stays on a later day's agenda with no mark,** for the chair and for delegates. Carrying over to that day publishes it again in the new version.
- **"Awaiting…" on several articles erases their remarks,** if its own is left blank. It doesn't warn.
- **A delegate who is moved while "Awaiting…" is open can save it for their new delegation.** The first "Save" is refused, but the dialog names neither delegation. The second filed a remark that was written for Chile under Fiji, whose delegates could read it.
- **A pasted title loses its last full stop,** so "Relations with the U.N." becomes "Relations with the U.N".
- **Two delegations' names can look the same,** as with "Chile" and "Chile" plus a zero-width space, or Côte d'Ivoire with each kind of apostrophe. The extra one never answers, which leaves everything undated.
