# Who Touched the Thermostat?

This is a logic puzzle that you play in a browser. Everyone in an office keeps turning the thermostat's dial to suit themselves. From a week of readings, and partial lists of who walked by, you work out what temperatures each person can bear, and the order in which they came.

It's a page of HTML and SVG with no server behind it. It's written in Stet, whose pages are experimental.

## The puzzle

One week at one office is a *case*, and the people who work there are its *suspects*. Each suspect has a lowest and a highest temperature that they can bear. Those are their two *limits*, and from one to the other is their *range*.

A *reading* says where the dial stood at one moment. A *stretch* is the time from one reading to the next on the same day, such as Monday morning. Each time that someone passes the dial is a *visit*, and a stretch's *order* is its visitors as they came. Each day has a *chart* of its readings, with its visits underneath.

You're told how many visits each stretch had, and one of three things about each visitor. A *given* visitor is already in their place, with a padlock. A *seen* visitor is named by witnesses, who don't say when they came. An *unseen* visitor is only counted, and could be any other suspect.

These five rules hold in every case.

1. A visitor turns the dial to the nearer end of their range, or leaves it alone if it suits them.
2. Temperatures are whole degrees, and nobody's range changes during the week.
3. Every limit leaves evidence: at least once, its owner turns the dial to it, and it stays there until the next reading.
4. Visits whose order makes no difference are given. If the same people in another order would leave the same reading, every visit that differs between the two orders is filled in from the start.
5. A case has exactly one answer, and you never have to guess.

SPEC.md leaves some things open, so these are the page's own choices. The dial runs from 16° to 28°. It's reset overnight, so each day opens with a new reading. Nobody passes twice in one stretch. Rule 4 gives away order, and not who came, so you have to name a lone visitor who went unseen.

There are four *levels*, Mild, Warm, Heated and Boiling, with three to six suspects. A case is named by its level and its number, as in Mild 1.

## Start the page, and make a first deduction

You need Stet, and Node 22.15 or later. Run this in the project's folder:

    stet run

1. Open <http://127.0.0.1:8080/?case=mild-1>, which is Mild 1.
2. Look at Monday's chart. Its first two readings are 17° and 22°, and between them there's one visit, which is given as Ada's.
3. Ada found the dial at 17°, and turned it up to 22°. By rule 1, that's the lowest that she can bear.
4. Under **Suspects**, press **22** in Ada's "lowest" row. The words beside her change from "range unknown" to "lowest 22°". That accounts for the reading of 22°, so Monday morning gets a tick, and the page says "1 of 10 readings explained".

Tuesday morning and Thursday morning can be worked out in the same way.

## How to play

What you write down about a case is your *notes*, and each change to them is a *move*. There are three kinds of note.

- **Mark a limit** by pressing one of the 13 *degrees* in its row, and press that degree again to erase the *mark*. Choose **At least** or **At most** first to record what you only half know.
- **Fill in the visits** by pressing the names under a chart in the order that they came. You can also press a visit, and pick someone from its menu.
- **Cross off** a suspect who you think didn't pass in a stretch. Its **1 unseen** or **2 unseen** button opens a list of them, called "Who didn’t pass?". A case can be solved without crossing anyone off.

Each day's chart draws the dial's path by your notes, and a key says how to read it. A reading is *explained* once your notes fill its stretch and lead to it. Where they miss a reading, or leave out someone who was seen, a sentence under the chart says so. That's an *objection*.

If you're stuck, **Hint** finds a mistake in your notes if there is one, or else the next thing that follows from them. At first it only says where to look. **Tell me** spells it out, and **Put it in my notes** writes it down. After Tell me, **Why?** opens and closes the hint's *working*, which shows what becomes of each order that the witnesses allow. Press one of its lines to *look* at that order in the chart.

**Undo** and **Redo** go back and forth through your moves, and **Start over** clears the case's notes. The browser saves your notes as you go. The address names the case, and always the same one, so you can send it to a friend.

A case is solved once every limit and every visit is right. The *ending* then ranks the suspects by how far they turned the dial, and offers a replay of the week.

## The fine points

### Marks

- The words beside a suspect say only what follows from your marks. They're "range unknown" with no marks, and "22° to 24°" once the marks settle both limits. Otherwise they name just the limits that you've marked, each by its own marks, as in "lowest 19–21°, highest 23° or more". Marks that leave a limit one value give that value, so "at least 28°" reads "28°".
- A pressed degree stays within two pixels of where it was, unless the press brings up or takes away the ending. So you can press the same spot again. The page scrolls to make up for an objection or a hint that comes or goes. Where it can't, room is left above the suspects, until you change a visit, ask for a hint or open another case.

### Crossing off

- A stretch's list has each suspect who is neither seen nor given there. Pressing a name crosses that person off, and pressing it again brings them back. Each press is one move, which changes no other stretch and no mark.
- Under the button, the stretch names those crossed off, as in "not Ada, Ben or Gus". The names there and in the list are in the suspects' order.
- Nobody is ever both crossed off and in a visit of the same stretch. Crossing someone off empties their visit there, and takes them out of that stretch's menus. Bringing them back doesn't refill the visit.
- At least as many people stay uncrossed as went unseen. Once just that many are left, their names can't be pressed, though they aren't faded, and nobody is filled in for you.
- Crossing off someone who did pass is a mistake, and taking the hint about it brings them back. The charts, the count of readings explained, the other hints and their working take no account of who's crossed off.

### Hints and their working

- A hint shows only for the notes that it was asked about. Its working starts closed, and goes when the hint does. A hint about a mistake has no working.
- If several people passed and only one order can end at the reading, a hint about a limit names that order.
- The working accounts for every order that the witnesses allow in the hint's stretch, exactly once. It says only what follows from your marks and that stretch, whatever visits you've filled in.
- Its heading counts the orders that can end at the reading. Three groups of lines follow, each in the suspects' order.
  1. Each order that can end at the reading has a line, with just the temperatures that lie on a way to it. For a hint about a limit, the line adds just the values that the order leaves for that limit.
  2. Each person who can't bear the reading, and comes last in two or more orders, has one line, with all that they might bear.
  3. Each other order has a line, with all that your marks allow after each visitor.
- Pressing a line of group 1 or 3 highlights it, brings its day into view, and shows that order in the stretch's visits and chart, under "Just looking". Pressing the same line, closing the working or losing the hint puts your own visits back.
- While you look, that stretch's visits, names and **unseen** button can't be pressed. It isn't ticked as explained, and an objection to it begins "That way,". If the order has someone in it who's crossed off, the stretch doesn't name those crossed off.
- Looking never changes your notes, Undo, what's saved or the count of readings explained, and never solves a case. **Put it in my notes** writes what the hint said, whatever you're looking at.

### The ending

The ending blames just those who turned the dial farthest, as in "But mostly Ben, Finn and Gus". If everyone ties, all are equally to blame.

### Undo and saved notes

- The browser keeps your notes on the last 200 cases that you played, and its tabs share them. The 201st case pushes out the one played longest ago, finished or not. A browser that's killed can lose its last minute of saves.
- Notes that an earlier version of the page saved still open. Saved notes that can't be read, or that no player could have written, are ignored, and the other cases keep theirs.
- **Start over** doesn't ask first, since it can be undone. Until your next move in that case, **Undo** brings back all that it cleared, in any tab and after a reload, for as long as the browser keeps the case. The same goes for a Start over that you've come back to by Undo or Redo.
- Other steps of **Undo**, and **Redo**, work while the open case's notes are as this tab's last move left them, and no other tab's Start over is waiting to be undone.

### Links

- In what follows a link's `case=`, capitals are ignored, and so are any characters at the end that are neither letters nor digits, in any script. So `?case=Warm-3` and `?case=warm-3).` open Warm 3. No other guess is made.
- If a link still names no case, the one that you last played opens, or else Mild 1. A notice then says "That link names no case, so here’s Mild 1.", until you close it, open another case or reload.
- An address with no `case`, or with nothing after `case=`, gets no notice, but one with only punctuation there does.

### Small screens, large text and the keyboard

- In a narrow window the days slide sideways, under five buttons, Mon to Fri. Pressing one brings its day into view, and leaves the notes, Undo and an open hint alone. The highlighted button is that of the day that shows most, however it got there. The charts' key comes below the suspects in such a window, and follows Friday in any other.
- In any window from 360 pixels wide, crossing off works, and each visit stands under its own column of the chart without overlapping another. On a busy day the visits shrink, and if that would make them hard to press, every second one stands a row lower.
- In those windows, with the browser's font size at up to 24 pixels, nothing but the days scrolls sideways. Where a limit's 13 degrees would run together, they take two lines.
- After **Hint** or **Tell me**, the hint's words and its button are wholly in view, in any window from 320 pixels high, unless large text makes them taller than the window. The days slide to the hint's day, which shows too as far as there's room.
- A long working scrolls in its own box. At 390 by 844 pixels and at 1366 by 800, a pressed line is in view along with its stretch's chart and visits.
- Crossing off and the working can both be used by keyboard. If the working goes with the focus in it, the focus moves to **Hint**, or to the ending if the case is solved.

## What's proved, and what's only tested

    stet prove             # checks the proofs
    stet test --scripts    # runs the tests, which need Chromium and Python 3

A proof covers every input, and a test covers only those that it tries. The proofs are in site/src/rules, in the files named below. They cover what the rules work out, and not the page around them. So it's only tested that each button makes the right move, and that the page draws and words the results rightly. Nor do the proofs show that a calculation ever finishes.

Three more words are needed here. The *setter* is the code that makes up a case from its level and number. The *solver* is the code that works a case out from its *clues*, which are all that a player is told. The *casebook* is the list of cases whose notes are saved.

### Proved of every case

- The dial moves as rule 1 says, for every range and setting (dial.stet). Rule 2 is kept by the types.
- Every case keeps rules 3 and 4, and has exactly one answer. Its readings, witnesses and counts of unseen visitors tell the truth, and each real visitor is given or can be chosen. The setter makes up weeks at random and checks each one, so what's proved is that any week that passes the check is like that (puzzle.stet, and independently in fairness.stet).
- The solver never rules out a limit or an order that fits the clues (bounds.stet, solver.stet).
- A case's name in a link, such as `warm-12`, reads back as the same level and number, even with zeros or a plus sign before the number (level.stet).

### Proved of your notes

- Notes start out *playable*, and stay so after any mark, visit, crossing off or hint (notebook.stet, notebook/, hints.stet, and independently in crossing_proofs.stet). That means four things.
  - The marks could all be true together.
  - Given visits are untouched, the others hold only people who could be chosen there, and nobody is twice in a stretch.
  - Nobody who's crossed off in a stretch is in one of its visits, or was seen or given there.
  - At least as many people stay uncrossed as went unseen.
- Marking a limit changes no visit, and adds no other mark. It only removes a mark of the same kind on that limit, or one that couldn't be true along with it (notebook/marks.stet).
- Pressing a name under a chart puts that person in the stretch, or takes them out. It only pushes out someone who wasn't seen, and only when no visit is empty (notebook/visits.stet). Which visit they get is only tested.
- "Who didn’t pass?" lists just those who are neither seen nor given, in the suspects' order (clues.stet).
- Pressing a name in that list brings that person back, or else crosses them off and empties their visit, if enough others are left. It changes nothing else in your notes (notebook/crossing_off.stet). Marks and visits never change who's crossed off.
- You can always cross off someone who didn't pass, unless you've crossed off someone in that stretch who did (crossing_proofs.stet).
- The summary that's put into words beside a suspect allows just the ranges that your marks do. It gives the range once only one is left, and until then just the limits that you've marked (summary.stet).
- However you finish your notes, the dial stays inside the path worked out for the chart, a reading called explained is met, and one called missed is missed (trace.stet).
- A case counts as solved just when every visit is right, and the marks leave each person only their real range (notebook/solved.stet).
- Notes that are put in the casebook come back unchanged. The other cases keep theirs, except that the 201st pushes out the one played longest ago. Whatever the casebook holds, a case opens with playable notes (casebook.stet). Writing the casebook to the browser, and reading it back, are only tested.
- Notes that are put in the casebook as cleared by Start over come back unchanged too, until that case is next saved or is pushed out. They're only offered to their own case, and only while its notes are blank (casebook.stet). That Start over puts them there, and that Undo brings them back, is only tested, against a model of two tabs.

### Proved of hints and the ending

- A hint points out a mistake just when a mark, a visit or a crossing off is wrong, and it's a real one. Any other hint is true, and follows from your marks and the one stretch that it names (hints.stet).
- Taking a hint writes down what it said, and puts no mistake in notes that had none (hints.stet). That it leaves the rest of your notes alone isn't proved.
- The working behind a hint has every order that the witnesses allow in exactly one line, and no other order. It counts those orders rightly, in all and in each line that stands for several (working.stet, clues.stet).
- The working never dismisses an order that your marks would let end at the reading, and its lines never leave out a temperature that could occur that way (working.stet). That it keeps no order or temperature too many is only tested. So in "Orders that can end at 22°: 2 of 6", the 6 is proved and the 2 is tested.
- The ending ranks everyone by their total, and blames just those who tie for the top (story.stet). Adding up how far each person turned the dial is only tested.

### Checked as the page runs

Each save checks that the notes are playable. If they aren't, the move fails and the earlier notes stay. That wouldn't catch a wrong move that left them playable.

### Only tested

Tests check each of these, and no proof does.

- The setter soon finds a week that passes, of the size that its level promises, and gives no more visits than it should.
- Each stretch begins at the reading that ended the one before, on the same day. The proofs take that for granted.
- A link goes on meaning the same case, and notes from earlier versions still open. site/src/published.tests pins some saved notes, the first 300 cases of each level and three late ones (365, 65,537 and 999,999), with their suspects' names. A case is set afresh from its link, which has no version, so a change to the setter that alters only other cases would still pass.
- A link's capitals and last characters are ignored, no other guess is made, and the notice shows when it should.
- There's always a next hint, and hints lead all the way to the answer, from blank, half-finished or mistaken notes. So you never have to guess. Rightly crossing people off changes no hint.
- Each order in a working's first group really can end at the reading, no line gives a temperature too many, and the lines are grouped and sorted as above. A slow model checks those by trying every range. Other tests check that a hint gets the working of its own stretch and limit.
- Looking at an order changes nothing else, and the focus goes where it should.
- The list, the menus and the words under the button show who's crossed off, and the last names in the list can't be pressed.
- A reading is called explained or missed whenever the notes settle it.
- The ending's totals and replay are right, and so is its sentence for every way that an office can tie.
- One case's damaged notes cost no other case its own, and tabs don't overwrite each other's work, even one that missed a save.
- The words of hints and their working, the charts, Undo, and all else that the page draws or does are as described above.

The layout is measured in Chromium alone.

- A pressed line of the working is in view with its chart and visits, on six hints. A hint's words and button come into view, on four hints in seven windows.
- A pressed degree stays where it was, on about 300 presses in 11 windows, with notes, hints, scrolls and font sizes chosen at random (test/steady.py).
- Large text fits and the degrees stay apart, on each screen of one Boiling case, at font sizes of 16, 20 and 24 (test/large_text.py).
- No visit overlaps another, and each is under its column and at least 24 pixels each way, on three busy cases at 13 widths from 360 pixels up. The day buttons are tried too, and the names of those crossed off are measured.
- Every stop of the Tab key shows the focus, in light and dark, and so does each name in a visit's menu or the list of who didn't pass. The last names in that list aren't faded (test/focus.py, test/menus.py).

## Finding your way in the code

The code is in site/src, and `stet run --watch` shows each edit as you save it. rules/ has the puzzle as plain functions, and views/ draws the page. These files join the two.

- address.stet knows which case is open, and saves.stet holds the casebook.
- game.stet has the open case, its notes and what follows from them.
- moves.stet changes the notes, and history.stet has Undo, Redo and Start over.
- inquiry.stet has the open hint, and wording.stet has its sentences.
- scrolling.stet brings things into view, and keeps what's pressed still.

Tests are beside what they test, and playing.tests has the helpers that the page's tests share.

Of Stet's ready-made parts, the page uses the look, icons, dialog, menus, tooltips, shortcuts, list_keys and extra/undo. It leaves out these.

- extra/sortable orders a full list, but a stretch has empty visits, visits that can't move, and strangers to name.
- widgets/range_slider always has both ends set, but a limit can be unknown, or only bounded.
- widgets/combobox's MultiSelect picks by typing into a field, but "Who didn’t pass?" has at most six names and opens from a button, so it's a menu of checkboxes.
- widgets/toasts floats over the page, where on a phone a notice that stays would cover the degrees or a hint's words. So the notice about a link has a row of its own.
- widgets/tabs shows one panel for a choice that the app keeps, but the days all stay in the page, and the highlighted button follows their scrolling.
- extra/data_table draws tables, but the working's lines are sentences, and the ending's ranking is a bar chart.
