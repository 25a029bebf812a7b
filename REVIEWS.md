# Reviews

## 2027-01-09, at e2684f0

One bug was found. No door was wrongly listed as open or shut.

### What was tried

All of it was on the built page, in Chromium.

- 150 generated plans with bends, unlike cars, exits and ticks, against a model written apart from the
  program. All 2,274 doors agreed to within 3 mm at the limits, and every gap to within 1 mm. None of
  those trains would strike, so finding a strike wasn't checked in this way.
- 420 random steps of ticking, sorting, reversing, adding and removing cars, Undo, Redo and reloading.
  Every tick stayed on its own door.
- Leaving a half-typed field by a click, a tap or a drag. Two tabs, full storage, odd names and
  figures, and files that were empty, cut short or doubled.
- Placing a pillar at five screen sizes, and printing.
- The largest plan, with its bends eased so that its trains run. No click took 2 s.

### Bug

**1. Two trains can go by one name, with no warning, if one has a no-break space.**

- *Input:* In Foundry Street, under *Trains*, rename the Eight-car to "Six car". Then rename the
  Six-car to "Six car" with a no-break space (U+00A0), as text pasted from a document or an e-mail
  may have. U+202F and U+3000 are taken too, and so is a zero-width space (U+200B) at the end.
- *Right answer:* "Another train type has that name.", as for an ordinary space. README.md says that
  a train type can't be given another's name, "whatever its case or spacing".
- *What it did:* It took the name. The notice has no warning, and has two eastbound lines that both
  read "Six car". One stops at 145.0 m and opens 3A and 3B. The other stops at 130.0 m and keeps them
  shut. A driver can't tell which to follow.

### For the owner to decide

Each of these was seen, and could hurt a user, but may be as you want it. The worst come first.

1. **Should a tick reach a train that comes back the other way round?** README.md says to plan for
   that with a second, reversed type, but ticks aren't shared. On Test Road with no obstacles, add a
   copy of the Pair and reverse it. Then tick the Pair's eastbound 1B. That same door is the copy's
   westbound 2B, and the notice says to open it. Nothing says which other box to tick.
2. **Should the notice say when ways out aren't checked?** Remove both of Foundry Street's exits, and
   the eastbound Eight-car goes from 5 open doors, with one exit left, to 17. They include 1A, which is
   cut off behind Barrier 2. The *Stopping mark* panel says that they aren't checked, but the notice
   doesn't.
3. **Should many small moves of point 1 leave the marks where they were?** Each move rounds them to
   10 cm, and that adds up. In Foundry Street, type -2 for point 1's northing: the eastbound Eight-car's
   mark becomes 144.7 m, with 3C and 6C shut. Get there by ten steps of 0.2 m instead: the works end up
   just the same, but the mark is still 145.0 m, with 3C and 6C open. Each list is right for its own
   figure, but the second isn't right for a board that stayed where it was on the platform.
4. **Should a fresh sketch warn that it moves the works?** On Test Road, sketch the same edge from
   10 m further west. The barrier and the pillar move 10 m west on the ground. Only README.md warns
   of it.
5. **Should a decimal comma in a car's doors be refused?** "2,5 9,7 15" is taken as five doors, at
   2, 5, 7, 9 and 15 m. The field does then show those. The tolerance's field refuses "0,7".
6. **Should a printed notice keep each line on one sheet, and repeat the direction?** With the tests'
   `largest_plan`, on Letter paper, one *Keep shut* list breaks after 7H and goes on overleaf with no
   train's name. Later sheets begin with no direction. Six types of up to 32 doors fit on one sheet.
7. **Should *Use the best mark for every train* move a mark when that gains nothing?** On Test Road
   with no obstacles, use the mark for all trains in both directions, and then that button. It says
   "No marks would open more doors than these.", and moves both of the Single's marks by 9 m.
8. **Should Delete and Backspace remove a barrier from under *Doors*?** Add a barrier, go to *Doors*,
   tick a box, and press either key as if to clear it. The tick stays, and the barrier goes with no
   message, since it's still selected in the drawing. Undo is the way back.

These limits are already in README.md, and are as it says.

- **A whole car may be left shut.** Foundry Street's own eastbound mark for all trains, 112.1 m, opens
  no door of the Eight-car's car 8. Nothing points that out.
- **Crowding isn't judged, and a pillar never cuts the platform.** An exit 20 cm wide serves a whole
  train, and people are sent past a pillar that's drawn from the edge to the back wall.
- **A car's figures that don't fit are dropped** when its panel is left. Type 14 for the length of the
  Pair's car 1, and the notice is still for 18 m, with no word of it there.
- **A saved plan that can't be read** is set aside at the first change, and its warning goes too.
