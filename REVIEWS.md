# Reviews

## 2027-01-09, at d272c26

**No bug found.**

### What was tried

All of it was on the built page, in Chromium alone, and the checks shared no code with the page.

- **Fair cases.** About 2,800 cases with random numbers up to 999,999, most of them Heated or Boiling, were read off the page and solved by a separate search. Each had one answer, evidence for every limit, its idle visits given, and true counts of the unseen. The slowest that was timed opened in half a second.
- **Play.** 182 of those, from all four levels, were played to the end by hints, most of them after 80 random marks, visits, crossings, Undos, Redos and fresh starts. The visits, menus, lists, "not …" lines, objections, count of readings explained, hints, every line of each working, and the ending all agreed with a model.
- **Doing it twice, and going back.** Start over twice and then Undo; Undo and Redo by keyboard with a list, a menu or the help open; Back with a list open or during a look; crossing off a real visitor in a solved case; 13 odd addresses.
- **Saved notes.** Two tabs, a frozen tab, one brought back by Back, full storage (the page says that it can't save), damaged entries, and notes saved by the page from before crossing off. A tab that was still running that older page refused to save and said so, and no crossing was lost.
- **Layout.** With everyone who didn't pass crossed off, no label left its stretch in Boiling 1 to 59, at seven widths from 360 to 1366. On 112 long hints, a pressed line of the working stayed in view with its chart and visits, at 390 by 844 and at 1366 by 800.

### For the owner to decide

Each of these loses a player's notes, or opens the wrong case, without a word. They look deliberate, so they aren't counted as bugs.

1. **Start over can't always be undone**, though README.md gives that as the reason for not asking first. On Heated 1, mark a limit and press Start over. Then reload, or make one move in Heated 2 and come back. Undo is off, and the notes are gone for good. Should Undo last longer, or Start over ask?
2. **The 201st case pushes out an unfinished one.** With 200 cases saved, mark one limit in a new case and undo it. The oldest case now opens blank, even if you had just been looking at it, and the new case's blank notes hold its place. Should blank or solved cases go first?
3. **A killed browser loses the latest moves.** A mark made 1 second before the kill was lost, and one made 8 seconds before was kept. README.md allows for a minute.
4. **Damaged notes open blank.** One bad crossing or mark costs that case all its notes, and the next move overwrites them. If the saved text is cut short, every case opens blank. It took editing the storage by hand to cause either. Should the page say so?
5. **A mistyped link opens another case.** `?case=Warm-3`, or `?case=warm-3.` with a sentence's full stop, opens the case that you last played, or Mild 1, and rewrites the address. Should the page say that it couldn't find the case?

## 2027-01-09, a second review, at 89ded1c

**No bug found.** This one looked where the review above didn't.

### What was tried

The first item ran the project's own rules in a scratch program. The rest was on the built page, in Chromium alone, with touch emulated.

- **Rare cases.** Every Mild case, and the first 200,000 Warm, 100,000 Heated and 50,000 Boiling, were set and then solved from blank notes by hints alone. None panicked or got stuck, and none took over 40 hints. The slowest to set, Boiling 8299, opens on the page in a quarter of a second.
- **Taps and clicks.** 12 cases were crossed off, filled in and solved by pressing points on the screen, in six windows from 320 to 1366 pixels wide, two of them phones held sideways. Their finished charts' readings, paths, pulls and limits agreed with a separate model. Mild 7's replay was read through, and then stopped, restarted and interrupted by Undo.
- **Keyboard.** Every stop of Tab and Shift+Tab comes into view by itself, in eight windows, even where the days slide. Also tried: typing a name in a menu or the list, Ctrl+Z once the focused button is disabled, and holding Enter on Hint, which gives away only the first nudge.
- **Crossing off along with the working.** About 4,500 pressed lines, in 85 cases, were in view with their chart and visits, both with nobody crossed off and with everyone who didn't pass. 45 of the cases were picked for their crowded days. All were at 390 by 844, and 12 at 1366 by 800 too.
- **The browser's settings.** Blocked storage (play goes on, and the page says that it can't save), forced colors, larger text, and the controls' names for a screen reader.

### For the owner to decide

None of these breaks a rule in README.md, so they aren't counted as bugs. They're numbered on from the list above.

6. **A mark can move the degrees, so pressing the same spot again makes a second mark.** The panel says "Press a degree to mark it, and again to erase it." On a blank Mild 1 at 390 by 844, tap 20 for Ada's highest. An objection appears under the chart, and the degrees drop 43 pixels. A tap on the same spot, a second or two later, marks her lowest, and she reads "20° to 20°". At 1366 by 800, on Warm 1, press Hint and Tell me, and then 20 for Ada's lowest. The hint closes, the degrees rise 84 pixels, and the same spot marks Ben's lowest. Undo mends both. Should the degrees stay put?
7. **Rolling the site back loses every crossing.** Cross off Ada on Heated 1's Monday morning. Serve the page from cf278d8, which is before crossing off, and make one move in Mild 1. With today's page served again, Heated 1 has its marks but no "not Ada", and nothing is said. Does a rollback need to be safe?
8. **A few cases have nobody unseen**, though SPEC.md speaks of partial lists. Warm 3420 and Boiling 13999 name every visitor. So do 141 of the first 200,000 Warm cases, and no other case that was set. Boiling also has fewer unseen visitors than Heated, about 7 a case against 8. Should each level have a minimum? That would change those cases for anyone who has their links or notes.
9. **On a phone held sideways, Hint scrolls its own words out of sight.** On Mild 1 at 740 by 360, with Hint in the middle of the screen, press it. The day comes into view with its stretch outlined, and the hint's words end up below the screen. At 667 by 320 the button does too. Should the words come first where both won't fit?
10. **Very large text doesn't fit a phone.** With the browser's font size at 24 pixels in place of 16, a window 360 wide gets a page over 450 wide. The degrees run together as "161718…", and the suspects' panel has to be scrolled sideways. Should that size be supported?
