# Reviews

## 2027-01-09, at d272c26

**No bug found.**

### What was tried

All of it was on the built page, in Chromium alone, and the checks shared no code with the page.

- **Fair cases.** About 2,800 cases with random numbers up to 999,999, most of them Heated or Boiling, were read off the page and solved by a separate search. Each had one answer, evidence for every limit, its idle visits given, and true counts of the unseen. The slowest that was timed opened in half a second.
- **Play.** 182 of those, from all four levels, were played to the end by hints, most of them after 80 random marks, visits, crossings, Undos, Redos and fresh starts. The visits, menus, lists, "not …" lines, objections, count of readings explained, hints, every line of each working, and the ending all agreed with a model.
- **Doing it twice, and going back.** Start over twice and then Undo; Undo and Redo by keyboard with a list, a menu or the help open; Back with a list open or during a look; crossing off a real visitor in a solved case; 13 odd addresses.
- **Saved notes.** Two tabs, a frozen tab, one brought back by Back, full storage (the page says that it can't save), damaged entries, and notes saved by the page from before crossing off. A tab that was still running that older page refused to save and said so, and no crossing was lost.
- **Layout.** With everyone who didn't pass crossed off, no label left its stretch in Boiling 1 to 59, at seven widths from 360 to 1366. On 112 long hints, a pressed line of the working stayed in view with its chart and visits, at 390 by 844 and at 1366 by 800.

### For the owner to decide

Each of these loses a player's notes, or opens the wrong case, without a word. They look deliberate, so they aren't counted as bugs.

1. **Start over can't always be undone**, though README.md gives that as the reason for not asking first. On Heated 1, mark a limit and press Start over. Then reload, or make one move in Heated 2 and come back. Undo is off, and the notes are gone for good. Should Undo last longer, or Start over ask?
2. **The 201st case pushes out an unfinished one.** With 200 cases saved, mark one limit in a new case and undo it. The oldest case now opens blank, even if you had just been looking at it, and the new case's blank notes hold its place. Should blank or solved cases go first?
3. **A killed browser loses the latest moves.** A mark made 1 second before the kill was lost, and one made 8 seconds before was kept. README.md allows for a minute.
4. **Damaged notes open blank.** One bad crossing or mark costs that case all its notes, and the next move overwrites them. If the saved text is cut short, every case opens blank. It took editing the storage by hand to cause either. Should the page say so?
5. **A mistyped link opens another case.** `?case=Warm-3`, or `?case=warm-3.` with a sentence's full stop, opens the case that you last played, or Mild 1, and rewrites the address. Should the page say that it couldn't find the case?
