# Where the Train Should Stop

This page is for a planner whose curved subway platform is partly closed for works. It seats each
rigid car on the curve, measures the gap at every door, recommends stopping marks, and lists the
doors to keep shut in each direction. It runs in the browser with no server, and saves the plan there.

It's written in Stet, whose pages are experimental, and it has only been tried in Chromium.

## An example

    stet run --watch    # This needs Node 22.15 or later.

1. Open http://127.0.0.1:8080. A first visit shows the sample Foundry Street, with the Eight-car
   eastbound at 145.0 m, and says "16 open 8 shut".
2. Click the first recommended mark, 128.9 m. The page now says "20 open 4 shut".
3. Click *Notice*, and then *Copy*. The notice for drivers has every train in both directions, and
   its first line under "Eastbound" is this:

> Eight-car: stop at 128.9 m. Keep shut: 1B, 3A, 3B, 8C. Open: 1A, 1C, 2A, 2B, 2C, 3C, 4A, 4B, 4C,
> 5A, 5B, 5C, 6A, 6B, 6C, 7A, 7B, 7C, 8A, 8B.

A mark is where the nose stops, and may be up to 5 m past either end. Marks, pillars, barriers and
exits are all measured along the edge from its west end. Doors are named from the front, along the
platform's side, so 2A is the second car's first.

## Planning your own platform

1. Draw the platform with the Edge, Pillar, Barrier and Exit tools, or type its figures under
   *Platform*, which also has the stopping tolerance and the other limits.
2. Enter each train type's cars, bogies and doors under *Trains*.
3. Slide the mark by dragging the train, the slider or the chart, which shows what shuts each door at
   every mark. Click a door to see it from close by.
4. Tick any door that's locked out as *Out of use*, under *Doors*.
5. Print or copy the notice.

Any change can be undone, and *Download* keeps the plan in a file that you can open again.

## What is proved, and what is only tested

`stet prove` checks a proved rule for every input, and `stet test` tries a tested one on examples and
generated plans. Each rule below says which it is. In short, the decisions about doors and marks are
proved, and these are only tested:

- **Measuring isn't proved.** The proofs hold for whatever is measured: the edge's length, where each
  car and door stands, each gap, how close a car comes to the edge, and the length of a walk. Tests
  compare the geometry with Pythagoras, and with a slow version that shares only the spline. A
  doorway's place agrees to 2 mm, and its gaps to 1 mm. They allow a car to come 1 mm closer to the
  edge than is found.
- **The page isn't proved,** apart from asking before it replaces a plan. That leaves out reading
  what's typed, dragging, Undo, saving, giving the rules the right plan, train, direction and door,
  and all that's shown, copied or printed. After every event in a page test, the chart's count at the
  mark has to match the door lists, unless the edge is being dragged.
- **Doors are judged at 10 cm steps** of the tolerance. Between two steps, the proofs cover obstacles
  and ways out as long as a doorway overlaps where it was, which isn't itself proved. Nor are the gaps
  there, but tests have found none more than 1 mm beyond those at the steps.
- **"Any mark" means any that the page offers.** That those run to 5 m past each end isn't proved.

Given a track, judging and naming the doors, scoring marks and reversing a train are proved never to
crash. The other proofs say what an answer is, and not that there always is one.

Three things are checked as the page runs. An edge, car, train or plan that breaks its limits can't
be built or read from a file. A curve is at most 400 m long, which the proofs rely on. A closest
approach that's kept between changes is for the plan's own track and train.

## The rules

### Which doors open

A doorway is *clear* if its door is in use, it's wholly beside the platform, its gap is above zero and
within the limit, no pillar or barrier stands on the floor that it needs, it has a way out, and its
train wouldn't strike the platform. These are proved:

- A door is open exactly when it's clear at the mark and at every step of the tolerance, both short
  and long. So nobody steps out into an obstacle on that floor, or off the platform's end.
- Every door on the platform's side is open or shut, never both, and no other door is listed.
- Each door is measured on its own car, and each car begins where the one ahead of it ends.
- Every car is tried for a strike. A train that would strike has every door shut in both directions,
  and no recommended mark.

These are only tested:

- A door of such a train still shows its gap. It gives the strike as its reason only if it has no
  other anywhere in the tolerance.
- At any one stop, "No way out" and "Too far from an exit" come after every reason but the strike.

### Ways out

A *way out* is an open exit that the doorway reaches within the *Longest walk*, or exactly that far.
The walk is along the edge, from the doorway's farthest part to the exit's nearest.

An exit is *closed* if any of it is off the platform, or if a barrier overlaps it, however far in from
the edge. Touching end to end isn't overlapping. A barrier *cuts* the platform if it's less than the
*Least walkway* in from the edge, and a pillar never does. A doorway *reaches* an open exit if no
cutting barrier overlaps it or lies between them. These are proved:

- In a plan with exits, everyone who leaves an open door can get out, from anywhere in its doorway.
  So if all the exits are closed, every door is shut. With no exits, ways out aren't checked.
- A doorway's exit is the nearest that it reaches, to the millimeter. A tie goes to the lower number.

These are only tested:

- *Doors* shows each open door's exit at the mark, and the walk rounded up to 10 cm.
- The drawing shades the floor that's cut off from every open exit, with any strip in front of a
  cutting barrier. Floor that's only too far from one isn't shaded. The shading and the walks are
  compared with a slow version that crosses the platform a meter at a time.

### Doors that are out of use

A tick is for one door of one train type, on the side that faces the platform. The door across the car
has its own box, in the other direction. These are proved:

- A ticked door is shut at every mark, but counts in totals such as "5 of 6 doors". Its reason is
  "Out of use", ahead of any other, and no door that's in use has that reason.
- Ticking or clearing a box changes only that door. Every door keeps its name, and every other opens
  at just the marks that it did.
- Retyping a car leaves the same doors out of use, by their distance from its front and their side.
  Figures that fit together are refused if they would lose such a door, and only then.

These are only tested:

- A tick is one step for Undo, moves no mark, hides no gap, and follows a car that's moved.
- *Make every car like this* is refused while any car has a door out of use, on either side.
- An added car has every door in use. An added train type is a full copy, with its ticks.

### Marks

These are proved:

- A recommended mark opens as many doors as it says, and the very same ones anywhere within its room
  to spare. No mark opens more than the first, and there's none only if no mark opens a door. The
  count for every other mark agrees with the door lists too.
- The one mark for all trains leaves out any that would strike. It opens a door of each of the rest,
  and as many in all as it says, and no train's doors change within its room to spare. No other mark
  that serves them all opens more, and there's none only if no mark serves them all.
- *Use the best mark for every train* leaves none with a better mark in either direction. It changes
  nothing but marks, and leaves those of a train that would strike.
- A mark is written exactly as the distance at which the nose is placed. The build checks this for
  every mark, though not in a browser.

These are only tested:

- A tie goes to the middle of the longest run of marks that open the same doors. Runners-up are
  offered too. Each one's run is cut off 3 m from a better one, so it may have more room to spare
  than it says.
- The chart's lanes show what shuts each door at every mark.
- The mark for all trains is offered if at least two can run, and moves only those. If no mark opens a
  door of each, as when one has no door on the platform's side, the page says so. It's compared with
  a slow version that tries every run.

### The notice

These are proved:

- No two of a train's doors on the platform's side share a name. For each train and direction, the
  notice has each name once, on the list that it belongs on, and has no other.
- It gives every train its mark unless the train would strike, and warns of just those that would.
- It has one warning for each closed exit, and none for an open one.
- It warns if two trains have exactly the same name. Strikes come first, then names, and then exits.

These are only tested:

- A train that would strike has "Do not run" in place of its mark, there and on the drawing's flag.
- Names also match if they differ only in case, in spacing or kind of space, or in characters that
  show nothing. A train type can't be given another's name, but a saved plan with two alike opens,
  with the warning. A train's or a station's name with nothing visible in it is refused as blank.

### Changing the plan

These are proved:

- Reversing a train reverses its cars and doors exactly, and doing it twice changes nothing. Each door
  ends up as far from the front of its car as it was from the back, and on the other hand. It keeps
  its tick, whose box is then in the other direction, under the door's new name.
- When point 1 is moved or removed, or a point is added west of it, everything stays as far from the
  east end as it was, so its figures change. Changing any other point changes only the edge.
  - Pillars, barriers and exits are kept to the millimeter, even beyond the west end. A change that
    would take one more than 1,000 m from that end is refused. Otherwise only a flawed edge is.
  - A mark within 5 m of the platform is rounded to the nearest 10 cm at each change, so many small
    changes can move it further. One that's left more than 5 m past the west end is put 5 m past it.
- A tolerance that's typed in is never rounded down, and no setting changes another.
- *New* and *Open a file* replace the plan only after a yes. This rests on Stet's experimental model
  of pages.

These are only tested:

- A change to point 1 is one step for Undo. That brings back a mark that was put 5 m past the end,
  but lengthening the platform again doesn't. Whatever is left beyond the west end has a negative
  start, and can be edited or removed.
- A fresh sketch keeps distances from the west end, so check the works against the ground after one.
- Replacing the plan is always one step for Undo, even if the two plans are the same.
- A plan that was saved before there were exits or ticks opens with none.
- A list of doors can't have a comma between two digits, since "2,5" could be one door or two. So
  "2,9,15" is refused too. Use a point for decimals, and a space after each comma.

### Fingers and keys

These are only tested, in part by random steps:

- Two fingers zoom the drawing, wherever on it they land, and with any tool. A second finger anywhere
  on the page calls off a drag in the drawing, on the chart or on the slider, and a car that's being
  sorted goes back when it's let go. Until every finger is lifted, nothing can be dragged or drawn,
  and the shortcuts do nothing.
- Delete and Backspace remove what's just been selected, in the drawing or under *Platform*, and the
  page names it, as in "Removed Barrier 1." After a change of panel, a click in a panel or a Tab to one
  of its controls, they remove nothing until something is selected again. Meanwhile it stays
  selected, and the *Remove* button works.

## What it assumes

- The plan is flat, with no sway, cant or step height, so check its marks on site.
- There's one track, a fixed distance from the edge, and it's used in both directions. Past each end
  of the platform it keeps bending for 26 m, and then runs straight.
- Car 1 leads in both directions, so an eastbound train has its left side to the platform, and a
  westbound one its right. For a train that may come either way round, add a second type and click
  *Reverse the train*.
- An edge runs 30 to 250 m from west to east, with no bend tighter than a 60 m radius. A plan holds
  60 obstacles, 10 exits, and 6 train types of up to 12 cars with 8 doors each. With all of that, a
  tick or a change of edge, train or direction pauses the page for up to about 1.5 s. With Foundry
  Street it's about 0.1 s.

## Its limits

- Crowding isn't judged. Any open exit serves any number of people, however narrow it is, and a walk
  leaves out the distance across the platform.
- Midway between two exits, and between two steps, a doorway can be about 5 cm over the longest walk
  from both. Each person in it is still within the limit of one or the other.
- The notice doesn't say when ways out aren't checked. Only *Stopping mark* does.
- A recommended mark may leave a whole car shut, and so may the mark for all trains.
- *Use the best mark for every train* may move a mark for no gain.
- A tick belongs to a train type. If only one of several like trains has a door locked out, add a type
  for it. A tick isn't shared with a reversed copy of its type, so tick that door in both.
- Letters of different alphabets that look alike aren't matched, so trains called "A" in Latin and
  "А" in Cyrillic get no warning.
- Only *Notice* is meant for printing, and a long list there may run over a sheet.
- Undo keeps 200 steps, and each 10 cm that a key moves the slider is one.
- An edge is typed one figure at a time, and each has to leave a valid edge. So a bend through close
  points takes many small changes, though a mouse can sketch one in a stroke.
- An entry that isn't in the plan yet isn't kept. A car whose figures don't fit together goes back to
  its earlier ones when its panel or train is left, and a reload drops a field that hasn't been left.
- The browser keeps one plan, and may lose the last minute's changes if it's killed. A saved plan that
  can't be read is set aside at the next change, and the page can't get it back.

## The code

- site/src/rules has the geometry and the rules, with no page in them. Start at verdict.stet.
- site/src/state has what the page remembers. The platform is changed in platform.stet, the trains in
  fleet.stet, and a drag is called off in drag.stet.
- site/src/views has what the page draws.
- The page tests are in site/src, with their plans in fixtures.tests and their shared steps in
  helpers.tests. Most use Test Road, a straight platform whose answers can be worked out by hand.
  `mixed_plan` shows up a figure that's taken from the wrong car or side, and rules/generated.tests
  makes plans at random.

Keep every spec function and slow model apart from the code that it checks, however alike they look.
That includes `lets_out`, `can_leave`, `slow_shared_mark`, slow_geometry.tests and the tiles in
exits.tests.

The page uses Stet's own look, tables, sortable list, zoomable frame, Undo, tabs, menus, dialog,
toasts, tooltips, shortcuts, file button and icons. It leaves out extra/panes, since the drawing's
height follows from the platform's shape. It also leaves out extra/sortable/dragging, which makes a
finger rest before it lifts anything, and so doesn't suit drawing.
