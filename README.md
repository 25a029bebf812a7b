# Where the Train Should Stop

A planner for a curved subway platform that's partly closed for works. It seats each rigid car on
the curve, measures the gap at every door, recommends stopping marks, and lists the doors to keep
shut in each direction. It runs in the browser with no server, and saves the plan there.

It's written in Stet, whose pages are experimental. It has only been tried in Chromium.

    stet run --watch    # serves it at http://127.0.0.1:8080, and needs Node 22.15 or later
    stet test
    stet prove

## Using it

1. **Draw the platform** with the Edge, Pillar, Barrier and Exit tools, or type its figures under
   *Platform*, which also has the stopping tolerance, the widest gap and the other limits.
2. **Enter each train type** under *Trains*: its cars' lengths, bogies and doors.
3. **Slide the mark** by dragging the train, the slider or the chart. The chart shows every mark at
   once, and what shuts each door there. Click a recommended mark to try it, or a door to see it
   from close by.
4. **Tick any door that's locked out** as *Out of use*, under *Doors*.
5. **Print or copy the notice** for drivers, which has every train in both directions.

Changes can be undone, and a plan can be downloaded and opened again. The browser keeps one plan, so
*New* and *Open a file* ask before they replace it. That's always one step for Undo, even if the two
plans are the same.

## The rules that it keeps

A doorway is *clear* if its door is in use, it's wholly beside the platform, its gap is above zero and
within the limit, no pillar or barrier stands on the floor that it needs, it has a way out, and its
train wouldn't strike the platform.

**A door that's out of use** keeps its name, and is shut at every mark. Its reason is "Out of use",
ahead of every other. Its gap is still shown, and it counts in totals such as "5 of 6 doors". An older
plan has every door in use.

- A tick is for one door of one train type, on the side that faces the platform. The door across the
  car has its own box, in the other direction. A tick is one step for Undo, and moves no mark.
- It stays with its door when cars are moved or the train is reversed. Reversing puts the door on the
  other hand, so its box is then in the other direction, under its new name.
- Retyping a car's figures leaves the door out of use. That's refused if the car would have no door
  at that distance from its front, on that side.
- *Make every car like this* is refused while any car has a door out of use, on either side.
- An added car has every door in use. An added train type is a full copy, with its ticks.

**A way out** is an open exit that the doorway reaches within the *Longest walk*, or exactly that
far. With no exits, as in any older plan, ways out aren't checked, and the page says so. If there are
exits and all are closed, every door is shut.

- An exit is *closed* if a barrier overlaps it, however far in from the edge, or if any of it is off
  the platform. The notice warns of each. Touching end to end isn't overlapping.
- A barrier *cuts* the platform if it's less than the *Least walkway* in from the edge. A pillar
  never does. A doorway *reaches* an open exit if no such barrier overlaps it or lies between them.
- The *walk* is along the edge, from the doorway's farthest part to the exit's nearest. *Doors* shows
  each open door's nearest exit at the mark, and the walk rounded up to 10 cm. Walks are compared to
  the millimeter, and a tie goes to the lower number.
- At any one stop, "No way out" and "Too far from an exit" come after every reason but the strike.
- The drawing shades the floor that's cut off from every open exit, which includes any strip in front
  of a cutting barrier. Floor that's only too far from one isn't shaded.

**A train that would strike** has every door shut in both directions, and its gaps are still shown.
A door gives the strike as its reason only if it has no other anywhere in the tolerance. The notice
warns of the train. Both it and the drawing's flag have "Do not run" in place of the mark.

**The one mark for all trains** leaves out any that would strike, which isn't counted or moved. It's
offered if at least two trains can run. If no mark opens a door of each, the page says so instead,
as it does when one of them has no door on the platform's side.

**When point 1 is dragged, typed or removed, or a point is added west of it,** pillars, barriers,
exits and marks keep their distance along the edge from the east end. Their figures are given from
the west end, so those change, all in one step for Undo.

- An obstacle or an exit that's left beyond the west end is kept, with a negative start, and can
  still be edited or removed. A change that would take one more than 1,000 m from that end is refused.
- A mark that's left more than 5 m past the west end is put 5 m past it. Undo brings it back, but
  lengthening the platform again doesn't.
- Any other change of the edge keeps distances from the west end. That includes a fresh sketch, so
  check the works against the ground after one.

**Two fingers zoom the drawing,** wherever on it they land, and with any tool. A second finger
anywhere on the page calls off a drag, whether that's in the drawing, on the chart or on the slider.
A car that's being sorted goes back when it's let go. Until every finger is lifted, nothing can be
dragged or drawn, and the shortcuts do nothing.

**Delete and Backspace remove what's just been selected,** in the drawing or under *Platform*, and the
page names it: "Removed Barrier 1." After a change of panel, a click in a panel or a Tab to one of its
controls, they remove nothing until something is selected again. It stays selected meanwhile, and the
*Remove* button still works.

### Proved

These gaps apply to all of the rules below. What falls in them is only tested.

- **Measuring isn't proved.** The rules hold for whatever is measured: the edge's length, where each
  car and door stands, each gap, how close a car comes to the edge, and the length of a walk.
- **The page isn't proved,** apart from the last rule. That leaves out reading what's typed, which
  train or door a control acts on, and how the answers are worded, shown, copied and printed.
- **Doors are judged at 10 cm steps** of the tolerance. Between two steps, obstacles and ways out are
  covered as long as a doorway overlaps where it was a step before. That overlap isn't proved, and
  nor are the gaps there.
- **"Any mark" means any that the page offers.** That those run to 5 m past each end isn't proved.

Given a track, judging and naming the doors, scoring a train's marks and reversing a train are proved
never to crash. The other rules say what an answer is, and not that there always is one.

**Which doors open**

- **A door opens only if it stays clear across the whole tolerance.** It's open exactly when it's
  clear at the mark and at every step, both short and long. With no exits, ways out play no part.
- **Every door on the platform's side is open or shut, never both,** and no other door is listed.
- **Nobody steps out of an open door into an obstacle** on the floor that it needs, or off the
  platform's end.
- **In a plan with exits, everyone who leaves an open door can get out.** From anywhere in its
  doorway, there's an open exit within the longest walk, and no cutting barrier on the way.
- **The exit that's found for a doorway is the nearest that it reaches.** A tie goes to the lower
  number.
- **Each door is measured on its own car,** and each car begins where the one ahead of it ends.
- **Every car is tried for a strike.** A train that would strike has no door to open.

**Doors that are out of use**

- **Such a door is never listed as open, or counted as open at any mark.** The notice has it among
  the doors to keep shut, and it's still in its train's total. Its reason is "Out of use", whatever
  else is wrong, and no door that's in use has that reason.
- **Taking a door out of use, or putting it back, changes that one door on that one side.** Every door
  keeps its name, and every other door opens at just the marks that it did. That it moves no mark is
  only tested.
- **Retyping a car leaves the same doors out of use,** by their distance and side, and no others.
  Once its figures are found to fit together, they're refused only if they would lose such a door.

**Marks**

- **A recommended mark opens as many doors as it says,** and the very same doors anywhere within its
  room to spare. No mark opens more than the first one recommended, and there's no recommendation
  only if no mark opens a door. The count for every other mark agrees with the door lists too.
- **The mark for all trains opens a door of every train that can run,** and as many in all as it
  says. No other mark that serves them all opens more, and there's none only if no mark serves them
  all. No train's doors change within its room to spare. Which mark wins a tie is only tested.
- **Using the best mark for every train** leaves none with a better mark in either direction, and
  changes nothing but marks.
- **A train that would strike has no recommended mark,** and using the best mark for every train
  leaves its marks alone.
- **A mark is written exactly** as the distance at which the nose is placed. The build checks this
  for every mark, though not in a browser.

**The notice**

- **No two of a train's doors on the platform's side share a name.** For each train and direction, the
  notice has each name once, on the list that it belongs on, and has no other name.
- **It gives every train its mark, unless the train would strike.** It warns of just those that would.
- **It has one warning for each closed exit,** and none for an open one.
- **It warns if two trains have exactly the same name.** Matching names that differ in case,
  spacing or characters that show nothing is only tested. So are refusing one as it's typed, and how
  the warning spells the name.

**Changing the plan**

- **Reversing a train reverses its cars and doors exactly.** Each door ends up as far from the front
  of its car as it was from the back, and on the other hand. The same doors are out of use.
  Reversing twice changes nothing.
- **Moving or removing point 1, or adding a point west of it, keeps everything as far from the east
  end as it was.** It's refused only for a flawed edge or the 1,000 m limit.
  - Pillars, barriers and exits are kept to the millimeter.
  - A mark is rounded to the nearest 10 cm at each change, so many small changes can move it further.
    That's for a mark within 5 m of the platform, before and after.
- **Moving, removing or adding any other point changes only the edge.**
- **A tolerance that's typed in is never rounded down,** and no setting changes another.
- **A sample or a file replaces the plan only after a yes.** This rests on Stet's experimental
  model of pages, and covers no other change to the plan.

### Checked as it runs

An edge, a car, a train or a plan that breaks its limits can't be built or read from a file.
A curve is checked to be at most 400 m long, which the proofs about marks rely on.
The strikes that the notice keeps between changes are checked to be for the plan's own track and
trains.

### Only tested

- **All of the geometry:** the curve, seating the cars, measuring the gaps, and how close a car comes
  to the edge. On circles it's compared with Pythagoras. On generated plans, with tight bends and
  unlike cars, it's compared with a slow version that shares only the spline.
  - A doorway's place is within 2 mm of that, and its gaps are within 1 mm all along the sill.
  - Between two steps, tests have found no gap more than 1 mm beyond those at the steps.
  - Tests allow a car to come 1 mm closer to the edge than is found. Half of that is rounding.
- Which mark wins a tie, and which runners-up are offered. A tie goes to the middle of the longest
  run of marks that open the same doors. A runner-up's run is cut off 3 m from a better one, so it
  may have more room to spare than it says. The mark for all trains is compared with a slow version
  that tries every run.
- The chart's lanes, which show what shuts each door, and the order of the reasons after "Out of use".
- That *Make every car like this* is refused, that an added car or train type has the right ticks,
  and that a tick follows a car that's moved.
- The shaded floor. It's compared with a slow version that walks the platform a meter at a time, and
  so is each doorway's exit and walk.
- That an older plan opens with no exits and every door in use, and that two samples without exits
  have the notice or the marks that they had before there were any.
- That the page gives the rules the right plan, train and direction, and gives the door lists and the
  chart that train's own strike. After every event in every page test, the chart's count at the mark
  has to match the door lists, unless the edge is being dragged.
- That a pinch changes nothing. From each thing that a finger can take hold of, up to three fingers
  move at random, and the zoom is compared with what the same fingers do on empty ground.
- That Delete and Backspace remove only what's just been selected, and name it, after random steps.
- That one Undo brings back a replaced plan. Random steps are compared with a list of every plan.
- Everything on the screen, and reading what's typed, dragging, Undo and saving.

## What it assumes

The brief leaves these open.

- The plan is flat, with no sway, cant or step height. Check its marks on site.
- There's one track, a fixed distance from the edge, and it's used in both directions. Past each end
  of the platform it keeps bending for 26 m, and then runs straight.
- A mark is where the nose stops, and may be up to 5 m past either end. Marks, pillars, barriers
  and exits are measured along the edge from its west end.
- Car 1 leads in both directions, so an eastbound train has its left side to the platform, and a
  westbound one its right. *Reverse the train* puts the other end in front. To plan for a train that
  may come either way round, add a second type and reverse that.
- Doors are named from the front, along the platform's side. So 2A is the second car's first.
- A train type can't be given another's name, whatever its case or spacing. Every kind of space counts
  as an ordinary one, and characters that show nothing are ignored. A train's or a station's name
  with nothing visible in it is refused as blank.
- An edge runs 30 to 250 m from west to east, with no bend tighter than a 60 m radius. A plan holds
  60 obstacles, 10 exits, and 6 train types of up to 12 cars with 8 doors each. With all of that, a
  change of edge, train or direction pauses the page for about 1.5 s, and so does ticking a door. With
  the first sample it's about 0.1 s.

## Its limits

- **An entry that isn't in the plan yet isn't kept.** A car whose figures don't fit together goes
  back to its earlier ones when its panel or train is left, and a reload drops a field that hasn't
  been left.
- **The plan is only in the browser's storage,** unless it's downloaded. A browser that's killed may
  lose the last minute's changes. A saved plan that can't be read is set aside at the next change,
  and the page can't get it back.
- **An edge is typed one figure at a time.** Each has to leave a valid edge, so a bend through close
  points takes many small changes. A mouse can sketch one in a stroke.
- **A list of doors can't have a comma between two digits,** since "2,5" could be one door or two. So
  "2,9,15" is refused too. Use a point for decimals, and a space after each comma.
- **An older plan with two train names alike still opens,** with only a warning on its notice.
- **Letters of different alphabets that look alike aren't matched.** A train called "A" in Latin and
  one called "А" in Cyrillic are both taken, with no warning.
- **A tick belongs to a train type, and not to one train.** If only one of several like trains has a
  door locked out, add a type for it. A tick isn't shared with a reversed copy of its type, so tick
  the same door in both.
- **The notice doesn't say when ways out aren't checked.** Only *Stopping mark* does.
- **Undo keeps 200 steps,** and each 10 cm that a key moves the slider is one.
- ***Use the best mark for every train* may move a mark for no gain.**
- **Only *Notice* is meant for printing,** and a long list there may run over a sheet.
- **Crowding isn't judged.** Any open exit serves any number of people, however narrow it is, and a
  walk leaves out the distance across the platform.
- **Walks are judged at 10 cm steps, like all else.** Midway between two exits, a doorway can be up to
  about 5 cm over the longest walk from both, between two steps. Each person in it is still within
  the limit of one or the other.
- **A recommended mark may leave a whole car shut,** and so may the mark for all trains.

## The code

site/src/rules has the geometry and the rules, with no page in them. Start at verdict.stet.
site/src/state has what the page remembers, and site/src/views has what it draws. The page tests are
in site/src, and most use a straight platform whose answers can be worked out by hand. For a new
test, `mixed_train` and `mixed_plan` show up a figure that's taken from the wrong car or side, and
`any_plan` and `any_plan_with_exits` generate plans, to whose trains `with_doors_out_of_use` adds
ticks. Keep slow_geometry.tests, and the slow model in exits.tests, apart from the code that they
check.

It uses Stet's own look, tables, sortable list, zoomable frame, Undo, tabs, menus, dialog, toasts,
tooltips, shortcuts, file button and icons. It leaves out two parts that might have fitted.
extra/panes wasn't needed, since the drawing's height follows from the platform's shape. And
extra/sortable/dragging makes a finger rest before it lifts anything, which doesn't suit drawing.
