# Where the Train Should Stop

A planner for a curved subway platform that's partly closed for works. It seats each rigid car on
the curve, measures the gap at every door, recommends stopping marks, and lists the doors to keep
shut in each direction. It runs in the browser with no server, and saves the plan there.

It's written in Stet, whose pages are experimental. It has only been tried in Chromium.

    stet run --watch    # serves it at http://127.0.0.1:8080, and needs Node 22.15 or later
    stet test
    stet prove

## Using it

1. **Draw the platform** with the Edge, Pillar and Barrier tools, or type its figures under
   *Platform*, which also has the stopping tolerance and the widest gap allowed.
2. **Enter each train type** under *Trains*: its cars' lengths, bogies and doors.
3. **Slide the mark** by dragging the train, the slider or the chart. The chart shows every mark at
   once, and what shuts each door there. Click a recommended mark to try it, or a door to see it
   from close by.
4. **Print or copy the notice** for drivers, which has every train in both directions.

Changes can be undone, and a plan can be downloaded and opened again.

## The rules that it keeps

A doorway is *clear* if it's wholly beside the platform, its gap is above zero and within the limit,
and no pillar or barrier stands on the floor that it needs.

These are proved, for every call that returns an answer.

- **A door opens only if it stays clear across the whole tolerance.** It's open exactly when it's
  clear at the mark and at every 10 cm step of the tolerance, both short and long.
- **Nothing hides between two steps.** If two clear positions of a doorway overlap, nobody who steps
  out anywhere over that stretch meets an obstacle or the platform's end. That neighboring positions
  do overlap is only tested.
- **Every door on the platform's side is open or shut, never both,** and no other door is listed.
- **Reversing a train reverses its cars and doors exactly.** Each door ends up as far from the front
  of its car as it was from the back, and on the other hand. Reversing twice changes nothing.
- **No mark opens more doors than the first one recommended,** by the same rule of staying clear. Nor
  does any mark open more in all than the one that's offered for all trains. This is proved of a
  list of scores, and turning a place in that list into meters is only tested.
- **A tolerance that's typed in is never rounded down.**

These are only tested.

- **All of the geometry,** which the proofs take as given: the curve, seating the cars, measuring the
  gaps, and the warning that a car would strike the edge. On circles, the gaps are within 1.5 mm of
  what Pythagoras gives. They're taken to the nearest millimeter, at a doorway's sides and its
  middle. Between two steps, tests have found none more than 1 mm beyond those at the steps.
- Which mark wins a tie, and the runners-up. A tie goes to the middle of the longest run of marks.
- Everything on the screen, including the doors' names, the notice, dragging, Undo and saving.

## What it assumes

The brief leaves these open.

- The plan is flat, with no sway, cant or step height. Check its marks on site.
- There's one track, a fixed distance from the edge, and it's used in both directions. Past each end
  of the platform it keeps bending for 26 m, and then runs straight.
- A mark is where the nose stops, and may be up to 5 m past either end. Marks, pillars and barriers
  are measured along the edge from its west end, so they move with it.
- Car 1 leads in both directions, so an eastbound train has its left side to the platform, and a
  westbound one its right. *Reverse the train* puts the other end in front. To plan for a train that
  may come either way round, add a second type and reverse that.
- Doors are named from the front, along the platform's side. So 2A is the second car's first.
- An edge runs 30 to 250 m from west to east, with no bend tighter than a 60 m radius. A plan holds
  60 obstacles, and 6 train types of up to 12 cars with 8 doors each. With all of that, a change of
  edge, train or direction pauses the page for about 1.5 s. With the first sample it's about 0.1 s.

## The code

site/src/rules has the geometry and the rules, with no page in them. Start at verdict.stet.
site/src/state has what the page remembers, and site/src/views has what it draws. The page tests are
in site/src, and most use a straight platform whose answers can be worked out by hand.

It uses Stet's own look, tables, sortable list, zoomable frame, Undo, tabs, menus, dialog, toasts,
tooltips, shortcuts, file button and icons. It leaves out two parts that might have fitted.
extra/panes wasn't needed, since the drawing's height follows from the platform's shape. And
extra/sortable/dragging makes a finger rest before it lifts anything, which doesn't suit drawing.
