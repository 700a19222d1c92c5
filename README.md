# Who Touched the Thermostat?

A logic puzzle, as a web page of HTML and SVG. Everyone in the office has a lowest and a highest temperature that they can bear. From a week of readings, and partial lists of who walked by, you work out each person's limits and the order of their visits.

It's written in Stet, whose pages are experimental.

    stet run --watch    # serves it, with Node 22.15 or later
    stet test           # with --scripts, it needs Python 3 too
    stet prove

## Playing

- Press a degree to mark a suspect's limit. **At least** and **At most** record what you only half know.
- A pressed degree stays within two pixels of where it was, unless the press brings up or takes away the ending. So pressing the same spot again erases the mark. The page scrolls to make up for an objection or a hint that comes or goes. Where it can't, room is left above the suspects, until you change a visit, ask for a hint or open another case.
- The words beside a suspect say only what follows from your marks. They're "range unknown" with no marks, and "22° to 24°" once the marks settle both limits. Otherwise they name just the limits that you've marked, each by its own marks, as in "lowest 19–21°, highest 23° or more". Marks that leave a limit one value give that value, so "at least 28°" reads "28°".
- Press the names under a chart in the order that they came, or press a visit to pick someone.
- Each day's chart draws the dial's path from your notes, and says where they miss a reading. A key follows Friday, or comes below the suspects wherever the days slide sideways.
- Each visit stands under its own column of the chart. In any window from 360 pixels wide, none overlaps another. On a busy day they shrink, and if that would make them hard to press, every second one stands a row lower.
- In a narrow window the days slide sideways, under five buttons, Mon to Fri. Pressing one brings its day into view, and leaves the notes, Undo and an open hint alone. The marked button is that of the day that shows most, however it got there.
- With the browser's font size at up to 24 pixels, in any window from 360 pixels wide, nothing but the days scrolls sideways. Where a limit's 13 degrees would run together, they take two lines.
- **Hint** finds a mistake if there is one, or else the next thing that follows from your notes. No case needs a guess. If several people passed and only one order can end at the reading, a hint about a limit names that order.
- After **Hint** or **Tell me**, the hint's words and its button are wholly in view, in any window from 320 pixels high, unless large text makes them taller than the window. The days slide to the hint's day, which shows too as far as there's room.
- **Start over** doesn't ask first, since it can be undone. Until your next move in that case, **Undo** brings back all that it cleared, in any tab and after a reload, for as long as the browser keeps the case. The same goes for a Start over that you've come back to by Undo or Redo.
- The ending blames just those who turned the dial farthest, as in "But mostly Ben, Finn and Gus". If everyone ties, all are equally to blame.
- There are four levels, with three to six suspects. The address names the case, and always the same one, so you can send it to a friend. The browser keeps your notes on the last 200 cases that you played, so the 201st pushes out the one played longest ago, finished or not. Saved notes that can't be read, or that no player could have written, are ignored, and the other cases keep theirs. A browser that's killed can lose its last minute of saves.
- In what follows a link's `case=`, capitals are ignored, and so are any characters at the end that are neither letters nor digits, in any script. So `?case=Warm-3` and `?case=warm-3).` open Warm 3. No other guess is made. If a link still names no case, the one that you last played opens, or else Mild 1, with a notice: "That link names no case, so here’s Mild 1." It stays until you close it, open another case or reload. An address with no `case`, or with nothing after `case=`, gets no notice, but one with only punctuation there does.
- Tabs share their notes. Other steps of **Undo**, and **Redo**, work while the open case's notes are as this tab's last move left them, and no other tab's Start over is waiting to be undone. A hint shows only for the notes that it was asked about.

### Crossing off who didn't pass

- A stretch's **1 unseen** or **2 unseen** opens a list, "Who didn’t pass?", of each suspect who is neither seen nor given there. Pressing a name crosses that person off for that stretch, and pressing it again brings them back. It works by keyboard, and from 360 pixels wide.
- Under the button, the stretch names those crossed off, as in "not Ada, Ben or Gus". The names there and in the list are in the suspects' order.
- Nobody is ever both crossed off and in a visit of the same stretch. Crossing someone off empties their visit there, and takes them out of that stretch's menus. Bringing them back doesn't refill it.
- At least as many people stay uncrossed as went unseen. Once just that many are left, their names can't be pressed, though they look as they did, and nobody is filled in for you.
- Crossing off in one stretch changes no other stretch, and no mark on a suspect.
- It's part of your notes, so it's saved, shared by tabs, undone a press at a time and cleared by **Start over**. Notes from before there was crossing off open as they were, with nobody crossed off.
- Crossing off someone who did pass is a mistake, which **Hint** finds. Taking that hint brings them back.
- While you look at an order of the working that has someone crossed off in it, that stretch doesn't name those crossed off.
- The charts, the count of readings explained, the other hints and their working take no account of who's crossed off. A case can be solved without crossing anyone off.

### The working behind a hint

- After **Tell me**, **Why?** opens and closes the working. A hint about a mistake has none. The working goes when its hint does, and each hint starts with it closed.
- It accounts for every order that the witnesses allow in the hint's stretch, exactly once. It says only what follows from your marks and that stretch, whatever visits you've filled in.
- Its heading counts the orders that can end at the reading. Three groups of lines follow, each in the suspects' order:
  1. Each order that can end at the reading, with just the temperatures that lie on a way to it. For a hint about a limit, it adds just the values that the order leaves for that limit.
  2. One line for each person who can't bear the reading and comes last in two or more orders, with all that they might bear.
  3. Each other order, with all that your marks allow after each visitor.
- Pressing a line of group 1 or 3 marks it, brings its day into view, and shows that order in the stretch's visits and chart, under "Just looking". That stretch's visits, names and **unseen** button can't be pressed meanwhile, it isn't ticked as explained, and a miss begins "That way,". Pressing the same line, closing the working or losing the hint puts your own visits back.
- Looking never changes your notes, Undo, what's saved or the count of readings explained, and never solves a case. **Put it in my notes** writes what the hint said, whatever you're looking at.
- A long working scrolls in its own box. At 390 by 844 pixels and at 1366 by 800, a pressed line is in view along with its stretch's chart and visits.
- All of it works by keyboard. If the working goes with the focus in it, the focus moves to **Hint**, or to the ending if the case is solved.

## The rules

1. A visitor turns the dial to the nearer end of their range, or leaves it alone if it suits them.
2. Temperatures are whole degrees, and nobody's range changes during the week.
3. Every limit leaves evidence: at least once, its owner turns the dial to it, and it stays there until the next reading.
4. Visits whose order makes no difference are given. If the same people in another order would leave the same reading, every visit that differs between the two orders is filled in from the start.
5. A case has exactly one answer.

The brief leaves these open, so they're this page's own choices. The dial runs from 16° to 28°, and is reset overnight, so each day opens with a new reading. You're told how many people passed between two readings, and nobody passes twice in that time. The brief gives away order, and not who came, so a lone visitor who went unseen has to be named.

## What's proved, and what's only tested

The proofs are in site/src/rules, in the files named below. They cover what the rules work out, and not the page around them. So it's only tested that each button makes the right move, and that the page draws and words the results rightly. Nor do they show that a calculation ever finishes.

**Proved of every case**

- The dial moves as rule 1 says, for every range and setting (dial.stet). Rule 2 is kept by the types.
- Every case keeps rules 3, 4 and 5. Its readings, witnesses and counts of unseen visitors tell the truth, and each real visitor is given or can be chosen. The setter makes up weeks at random and checks each one, so what's proved is that any week that passes the check is like that (puzzle.stet, and independently in fairness.stet).
- The solver never rules out a limit or an order that fits the clues (bounds.stet, solver.stet).
- A case's code, such as `warm-12`, reads back as the same level and number, even with zeros or a plus sign before the number (level.stet).

**Proved of your notes** (notebook.stet, unless another file is named)

- Notes start out *playable*, and stay so after any mark, visit, crossing off or hint (with hints.stet and crossing_off.stet). That means:
  - The marks could all be true together.
  - Given visits are untouched, the others hold only people who could be chosen there, and nobody is twice in a stretch.
  - Nobody who's crossed off in a stretch is in one of its visits, or was seen or given there.
  - At least as many people stay uncrossed as went unseen.
- Marking a limit changes no visit, and adds no other mark. It only removes a mark of the same kind on that limit, or one that couldn't be true along with it.
- Pressing a name under a chart puts that person in the stretch, or takes them out. It only pushes out someone who wasn't seen, and only when no visit is empty. Which visit they get is only tested.
- "Who didn’t pass?" lists just those who are neither seen nor given, in the suspects' order (clues.stet).
- Pressing a name in that list brings that person back, or else crosses them off and empties their visit, if enough others are left. It changes nothing else in your notes. Marks and visits never change who's crossed off.
- You can always cross off someone who didn't pass, unless you've crossed off someone in that stretch who did (crossing_off.stet).
- The summary beside a suspect allows just the ranges that your marks do. It gives the range once only one is left, and until then just the limits that you've marked (summary.stet).
- However you finish your notes, the dial stays inside the path worked out for the chart, a reading called explained is met, and one called missed is missed (trace.stet).
- A case counts as solved just when every visit is right, and the marks leave each person only their real range.
- Notes that are put in the casebook, which is the list of saved cases, come back unchanged. The other cases keep theirs, except that the 201st pushes out the one played longest ago. Whatever the casebook holds, a case opens with playable notes (casebook.stet). Writing the casebook to the browser, and reading it back, are only tested.
- Notes that are put in the casebook as cleared by Start over come back unchanged too, until that case is next saved or is pushed out. They're only offered to their own case, and only while its notes are blank (casebook.stet). That Start over puts them there, and that Undo brings them back, is only tested, against a model of two tabs.

**Proved of hints and the ending**

- A hint points out a mistake just when a mark, a visit or a crossing is wrong, and it's a real one. Any other hint is true, and follows from your marks and the one stretch that it names (hints.stet).
- Taking a hint writes down what it said, and puts no mistake in notes that had none (hints.stet). That it leaves the rest of your notes alone isn't proved.
- The working behind a hint has every order that the witnesses allow in exactly one line, and no other order. It counts those orders rightly, in all and in each line that stands for several (working.stet, clues.stet).
- The working never dismisses an order that your marks would let end at the reading, and its lines never leave out a temperature that could occur that way (working.stet). That it keeps no order or temperature too many is only tested. So in "Orders that can end at 22°: 2 of 6", the 6 is proved and the 2 is tested.
- The ending ranks everyone by their total, and blames just those who tie for the top (story.stet). Adding up how far each person turned the dial is only tested.

**Checked as the page runs**

- Each save checks that the notes are playable. If they aren't, the move fails and the earlier notes stay. That wouldn't catch a wrong move that left them playable.

**Only tested**

- That the setter soon finds a week that passes, of the size that its level promises, and gives no more visits than it should.
- That each stretch begins at the reading that ended the one before, on the same day. The proofs take that for granted.
- That a link goes on meaning the same case. site/src/published.tests pins the first 300 cases of each level and three late ones (365, 65,537 and 999,999), with their suspects' names, and one saved casebook. A case is set afresh from its link, which has no version, so a change to the setter that alters only other cases would still pass.
- That a link's capitals and ending are ignored, that no other guess is made, and when the notice shows.
- That there's always a next hint, and that hints lead all the way to the answer, from blank, half-finished or mistaken notes.
- That each order in a working's first group really can end at the reading, that no line gives a temperature too many, and that the lines are grouped and sorted as above. A slow model checks those by trying every range. That a hint gets the working of its own stretch and limit is only tested too, and so are the working's words.
- That looking at an order changes nothing else, and where the focus goes. What's in view along with a pressed line is measured in Chromium, on six hints.
- That a hint's words and button come into view. That's measured in Chromium, on four hints in seven windows.
- That the list, the menus and the words under the button show who's crossed off, and that the last names can't be pressed. That notes from before still open, and that rightly crossing people off changes no hint.
- That a reading gets a verdict whenever the notes settle it.
- The replay and the totals at the end, and the ending's sentence for every way that an office can tie.
- That a damaged entry costs no other case its notes, and that tabs don't overwrite each other's work, even one that missed a save.
- That every stop of the Tab key, and each name in a visit's menu or the list of who didn't pass, shows the focus, in light and dark. That the last names in that list aren't faded (test/focus.py, test/menus.py).
- That a pressed degree stays where it was. That's measured in Chromium, on about 300 presses in 11 windows, with drawn notes, hints, scrolls and font sizes (test/steady.py).
- That large text fits, and that the degrees stay apart. That's measured in Chromium, on each screen of one Boiling case, at font sizes of 16, 20 and 24 (test/large_text.py).
- That no visit overlaps another, and each is under its column and at least 24 pixels each way. That's measured in Chromium, on three busy cases at 13 widths from 360 pixels up. The day buttons are tried there too, and the names of those crossed off are measured.
- The words of hints, the charts, undo, and all else that the page draws or does.

## Stet's parts

The page uses the look, icons, dialog, menus, tooltips, shortcuts, list_keys and extra/undo. It leaves out these:

- extra/sortable orders a full list, but a lineup has empty visits, visits that can't move, and strangers to name.
- widgets/range_slider always has both ends set, but a limit can be unknown, or only bounded.
- widgets/combobox's MultiSelect picks by typing into a field, but "Who didn’t pass?" has at most six names and opens from a button, so it's a menu of checkboxes.
- widgets/toasts floats over the page, where on a phone a notice that stays would cover the degrees or a hint's words. So the notice about a link has a row of its own.
- widgets/tabs shows one panel for a choice that the app keeps, but the days all stay in the page, and the marked button follows their scrolling.
- extra/data_table, since nothing here is a table, and the working's lines are sentences. The ranking at the end is a bar chart.
