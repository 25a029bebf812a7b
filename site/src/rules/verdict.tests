import random
import ./edge { Edge, Point }
import ./examples { barrier, circular_edge, plain_train, site_with, straight_edge, track_along }
import ./generated { any_plan, any_plan_with_exits, with_doors_out_of_use }
import ./plan { Plan, lay_track }
import ./steps { stop_meters }

fn labels(ids: [DoorId]) -> Text { ids.map(id => plain_train(2).label(id, :east)).join(" ") }

test "a door that's clear at the mark is still shut if it isn't clear at the tolerance's end" {
  // At 60 m, door 1B takes up 50.3 m to 51.7 m, and needs the floor as far as 52 m.
  (track, site) = (track_along(straight_edge(100)), site_with(100, [barrier(52_400, 54_000)]))
  expect judge(track, site, plain_train(2), :east, 600, 4).all(it => it.is_open())

  verdicts = judge(track, site, plain_train(2), :east, 600, 5)
  expect labels(shut_doors(verdicts)) == "1B"
  expect labels(open_doors(verdicts)) == "1A 1C 2A 2B 2C"
  expect verdicts[1].trouble == Trouble { fault: :barrier, drift: 5 }
  expect (verdicts[1].swept.from, verdicts[1].swept.to) == (49_800, 52_200)
}

test "a door is shut for a pillar that it passes partway, with both extremes clear" {
  (track, site) = (track_along(straight_edge(100)), site_with(100, [barrier(52_500, 52_600)]))
  for mark in [570, 630] {
    expect judge(track, site, plain_train(1), :east, mark, 0)[1].is_open()
  }

  expect judge(track, site, plain_train(1), :east, 600, 0)[1].is_open()
  expect judge(track, site, plain_train(1), :east, 600, 30)[1].trouble?.drift == 6
}

test "the end doors are shut on a bulge, and the middle ones in a hollow" {
  site = site_with(110, [])
  bulge = judge(track_along(circular_edge(200.0)), site, plain_train(2), :west, 300, 5)
  expect labels(shut_doors(bulge)) == "1A 2A"
  hollow = judge(track_along(circular_edge(-200.0)), site, plain_train(2), :west, 300, 5)
  expect labels(shut_doors(hollow)) == "1B 2B"
}

// The verdict rests on readings 10 cm apart. This stops the train at places in between.
test "between the stops, a door stays within what it swept" (
  heights: [i8; 5],
  meters: u8,
  direction: Direction,
) {
  points = List.filled_by(5, i => Point { x: i * 25_000, y: Int(heights[i]) * 20 })
  track = track_along(Edge.through(points) catch _ { return })
  (train, mark) = (plain_train(2), Int(meters) * 4)
  verdicts = judge(track, site_with(100, []), train, direction, mark, 3)
  for centimeters in -30..=30 by 3 {
    seats = track.seat_train(train, direction, stop_meters(mark) + F64(centimeters) / 100.0)
    for verdict in verdicts {
      (now, swept) =
        (track.read_door(train, direction, seats[verdict.id.car], verdict.id), verdict.swept)
      expect swept.from <= now.from and now.to <= swept.to
      expect swept.narrowest - 1 <= now.narrowest and now.widest <= swept.widest + 1
    }
  }
}

test "each reading of a door overlaps the next" (
  heights: [i8; 5],
  meters: u8,
  direction: Direction,
) {
  points = List.filled_by(5, i => Point { x: i * 25_000, y: Int(heights[i]) * 20 })
  track = track_along(Edge.through(points) catch _ { return })
  rows = Survey.of(track, plain_train(6), direction, Int(meters) * 4, Int(meters) * 4 + 1).rows
  for door, here in rows[0] { expect 80 <= rows[1][door].from - here.from <= 120 }
}

// The two tests above have gentle bends and one kind of car. This has any that a plan may.
test "on any plan, an open door is clear wherever in the tolerance the train stops" (
  seed: u32,
  direction: Direction,
) {
  var rng = random.new(seed)
  it = any_plan(edit rng)
  (track, train) = (lay_track(it.edge, it.track_offset), it.train_types[0].train)
  mark = it.train_types[0].mark(track, direction)

  // Many of these trains would strike, which would leave no door to try.
  site = it.site_for(track, train).with_strike(false)
  open = judge(track, site, train, direction, mark, it.tolerance).filter(each => each.is_open())

  // Rounding may put a gap 1 mm beyond those at the steps.
  for centimeters in -10 * it.tolerance..=10 * it.tolerance by 3 {
    seats = track.seat_train(train, direction, stop_meters(mark) + F64(centimeters) / 100.0)
    for verdict in open {
      now = track.read_door(train, direction, seats[verdict.id.car], verdict.id)
      expect site.fault(Reading { ..now, narrowest: now.narrowest + 1, widest: now.widest - 1 })
        is none
    }
  }
}

// Whether someone who steps out at this place can walk straight to an exit, and leave by it.
fn can_leave(it: Plan, length: Int, along: Int) -> Bool {
  barriers = it.obstacles.filter(each => each.kind == :barrier)
  it.exits.any(exit => {
    goal = along.clamp(exit.from, exit.to)
    in_the_way =
      barriers.filter(each => each.from < max(along, goal) and min(along, goal) < each.to)
    0 <= exit.from
      and exit.to <= length
      and not barriers.any(each => each.from < exit.to and exit.from < each.to)
      and in_the_way.all(each => each.setback >= it.limits.least_walkway)
      and (goal - along).abs() <= it.limits.longest_walk
  })
}

test "on any plan with exits, whoever leaves an open door can get out, wherever the train stops" (
  seed: u32,
  direction: Direction,
) {
  var rng = random.new(seed)
  it = any_plan_with_exits(edit rng)
  (track, train) = (lay_track(it.edge, it.track_offset), it.train_types[0].train)
  (site, mark) =
    (it.site_for(track, train).with_strike(false), it.train_types[0].mark(track, direction))
  open = judge(track, site, train, direction, mark, it.tolerance).filter(each => each.is_open())

  for centimeters in -10 * it.tolerance..=10 * it.tolerance by 3 {
    seats = track.seat_train(train, direction, stop_meters(mark) + F64(centimeters) / 100.0)
    for verdict in open {
      now = track.read_door(train, direction, seats[verdict.id.car], verdict.id)
      for along in [now.from, (now.from + now.to) / 2, now.to] {
        expect can_leave(it, site.length, along)
      }
    }
  }
}

test "on any plan, a doorway moves east with the train, and overlaps where it was" (
  seed: u32,
  direction: Direction,
) {
  var rng = random.new(seed)
  it = any_plan(edit rng)
  (track, stop) = (lay_track(it.edge, it.track_offset), rng.between(-80, 1000))
  rows = Survey.of(track, it.train_types[0].train, direction, stop, stop + 20).rows
  for i in 1..rows.size {
    for door, next in rows[i] {
      here = rows[i - 1][door]
      expect here.from < next.from < here.to < next.to
    }
  }
}

test "on any plan, a door that's out of use is shut for that, and nothing else changes" (
  seed: u32,
  direction: Direction,
  is_struck: Bool,
) {
  var rng = random.new(seed)
  it = any_plan_with_exits(edit rng)
  (track, whole) = (lay_track(it.edge, it.track_offset), it.train_types[0].train)
  (broken, mark) =
    (with_doors_out_of_use(edit rng, whole), it.train_types[0].mark(track, direction))
  site = it.site_for(track, whole).with_strike(is_struck)
  before = judge(track, site, whole, direction, mark, it.tolerance)
  after = judge(track, site, broken, direction, mark, it.tolerance)
  expect after.size == before.size

  for i, now in after {
    (was, door) = (before[i], broken.cars[now.id.car].doors[now.id.door])
    is_out = if direction == :east { door.is_left_out_of_use } else { door.is_right_out_of_use }
    expect now.trouble
      == if is_out { Trouble { fault: :out_of_use, drift: 0 } } else { was.trouble }
    expect broken.label(now.id, direction) == whole.label(was.id, direction)
    expect site.gap(now.at_mark) == site.gap(was.at_mark)
    expect site.gap(now.swept) == site.gap(was.swept)
  }
}
