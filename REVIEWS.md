# Reviews

Nothing below is still open. Both bugs are fixed, and so are the pinch, the decimal comma, and Delete
and Backspace. The owner has settled the other questions: the page stays as it is.

## 2027-01-09, at e2684f0

One bug was found. No door was wrongly listed as open or shut.

### What was tried

All of it was on the built page, in Chromium.

- 150 generated plans with bends, unlike cars, exits and ticks, against a model written apart from the
  program. All 2,274 doors agreed to within 3 mm at the limits, and every gap to within 1 mm. None of
  those trains would strike, so finding a strike wasn't checked in this way.
- 420 random steps of ticking, sorting, reversing, adding and removing cars, Undo, Redo and reloading.
  Every tick stayed on its own door.
- Leaving a half-typed field by a click, a tap or a drag. Two tabs, full storage, odd names and
  figures, and files that were empty, cut short or doubled.
- Placing a pillar at five screen sizes, and printing.
- The largest plan, with its bends eased so that its trains run. No click took 2 s.

### Bug

**1. Two trains can go by one name, with no warning, if one has a no-break space.**

- *Input:* In Foundry Street, under *Trains*, rename the Eight-car to "Six car". Then rename the
  Six-car to "Six car" with a no-break space (U+00A0), as text pasted from a document or an e-mail
  may have. U+202F and U+3000 are taken too, and so is a zero-width space (U+200B) at the end.
- *Right answer:* "Another train type has that name.", as for an ordinary space. README.md says that
  a train type can't be given another's name, "whatever its case or spacing".
- *What it did:* It took the name. The notice has no warning, and has two eastbound lines that both
  read "Six car". One stops at 145.0 m and opens 3A and 3B. The other stops at 130.0 m and keeps them
  shut. A driver can't tell which to follow.

### For the owner to decide

Each of these was seen, and could hurt a user, but may be as you want it. The worst come first.

1. **Should a tick reach a train that comes back the other way round?** README.md says to plan for
   that with a second, reversed type, but ticks aren't shared. On Test Road with no obstacles, add a
   copy of the Pair and reverse it. Then tick the Pair's eastbound 1B. That same door is the copy's
   westbound 2B, and the notice says to open it. Nothing says which other box to tick.
2. **Should the notice say when ways out aren't checked?** Remove both of Foundry Street's exits, and
   the eastbound Eight-car goes from 5 open doors, with one exit left, to 17. They include 1A, which is
   cut off behind Barrier 2. The *Stopping mark* panel says that they aren't checked, but the notice
   doesn't.
3. **Should many small moves of point 1 leave the marks where they were?** Each move rounds them to
   10 cm, and that adds up. In Foundry Street, type -2 for point 1's northing: the eastbound Eight-car's
   mark becomes 144.7 m, with 3C and 6C shut. Get there by ten steps of 0.2 m instead: the works end up
   just the same, but the mark is still 145.0 m, with 3C and 6C open. Each list is right for its own
   figure, but the second isn't right for a board that stayed where it was on the platform.
4. **Should a fresh sketch warn that it moves the works?** On Test Road, sketch the same edge from
   10 m further west. The barrier and the pillar move 10 m west on the ground. Only README.md warns
   of it.
5. **Should a decimal comma in a car's doors be refused?** "2,5 9,7 15" is taken as five doors, at
   2, 5, 7, 9 and 15 m. The field does then show those. The tolerance's field refuses "0,7".
6. **Should a printed notice keep each line on one sheet, and repeat the direction?** With the tests'
   `largest_plan`, on Letter paper, one *Keep shut* list breaks after 7H and goes on overleaf with no
   train's name. Later sheets begin with no direction. Six types of up to 32 doors fit on one sheet.
7. **Should *Use the best mark for every train* move a mark when that gains nothing?** On Test Road
   with no obstacles, use the mark for all trains in both directions, and then that button. It says
   "No marks would open more doors than these.", and moves both of the Single's marks by 9 m.
8. **Should Delete and Backspace remove a barrier from under *Doors*?** Add a barrier, go to *Doors*,
   tick a box, and press either key as if to clear it. The tick stays, and the barrier goes with no
   message, since it's still selected in the drawing. Undo is the way back.

These limits are already in README.md, and are as it says.

- **A whole car may be left shut.** Foundry Street's own eastbound mark for all trains, 112.1 m, opens
  no door of the Eight-car's car 8. Nothing points that out.
- **Crowding isn't judged, and a pillar never cuts the platform.** An exit 20 cm wide serves a whole
  train, and people are sent past a pillar that's drawn from the edge to the back wall.
- **A car's figures that don't fit are dropped** when its panel is left. Type 14 for the length of the
  Pair's car 1, and the notice is still for 18 m, with no word of it there.
- **A saved plan that can't be read** is set aside at the first change, and its warning goes too.

## 2027-01-09, a second review, at e60f588

One small bug was found. No door, mark or strike was wrong. The code hasn't changed since the review
above, so its bug and its questions still stand.

### What was tried

All of it was on the built page, in Chromium. The model was written apart from the program.

- **Strikes:** 200 generated edges, with tight bends and slopes near 45°. How close each car comes to
  the edge agreed with the model to within 0.6 mm.
- **Advice:** 60 generated plans. All 298 recommended marks, their room to spare, the mark for all
  trains and 5,470 spots in the chart's lanes agreed with the model, to within 2 mm at the limits.
- **17,500 random clicks, entries, drags and keys,** with some keys pressed during a drag. Nothing
  crashed. At every 25th step the notice was checked against the model of the saved plan, and agreed.
- A tab that was frozen, or left and returned to by Back, while another tab ticked a door. Blocked
  storage. Downloading and reopening plans with odd names.
- Rapid clicks past the limits on cars and train types, keys behind a dialog, Ctrl+Z in a field,
  placing a pillar while zoomed in, and swipes and pinches at a phone's size.
- A platform over 320 m long, with 72 unlike cars that all run. No click took 2 s.

### Bug

**1. After opening a plan that's the same as the present one, Undo takes away earlier work, though
the page says that it "brings back the plan that you had".**

- *Input:* In Foundry Street, under *Doors*, tick the eastbound Eight-car's 2A as out of use. Click
  *Download*, open that file with *Open a file*, and click *Replace it*. The page says "Opened Foundry
  Street. Undo brings back the plan that you had." Click *Undo*.
- *Right answer:* The plan from just before the file was opened, with 2A out of use, since that's what
  the page has just promised. A planner who opens a file to see what's in it will rely on that.
- *What it did:* It cleared the tick, with no message, and the notice lists 2A under *Open*. Redo
  brings the tick back, if she notices. Choosing The Crescent from *New* twice does the same: one Undo
  gives Foundry Street.

### For the owner to decide

Each of these was seen, and could hurt a user, but may be as you want it. The worst come first.

1. **Should a pinch move what's under the first finger?** A pinch on empty ground zooms the drawing.
   At a phone's size, in Foundry Street, the same pinch with its first finger on Barrier 2 didn't zoom.
   It moved the barrier 7.3 m east and saved that, and 1C, which faces the real barrier, became open.
   Begun on the train, it moved the mark from 145.0 m to 152.5 m. A test asks that a second finger
   not disturb a drag, so this may be meant. Undo is the way back.
2. **Should holding an arrow key on the slider use up Undo?** Each 10 cm is a step, and only 200 steps
   are kept, which README.md doesn't say. Replace Foundry Street with The Crescent, and hold the left
   arrow on the slider for 20 m. Undo can no longer bring Foundry Street back, nor anything else from
   before the key was pressed.
3. **Should a page that's printed from *Stopping mark* say what it's for?** The browser's own Print
   there gives "Nose stops at 128.9 m" and both door lists, with no station, train or direction.
