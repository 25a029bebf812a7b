import random { Rng }
import ./clearance { Fault, Limits, Site }
import ./examples { barrier, plain_train, site_with, straight_edge, track_along }
import ./obstacles { Kind }
import ./seating { Reading }
import ./verdict { Trouble, judge }

const first_exit = Exit { id: 1, from: 10_000, to: 13_000 }

fn doorway(from: Int, to: Int) -> Reading { Reading { from, to, narrowest: 150, widest: 150 } }

test "an exit is closed by a millimeter of any barrier, or of being off the platform" {
  expect not first_exit.is_closed([barrier(0, 10_000), barrier(13_000, 14_000)], 13_000)
  expect first_exit.is_closed([barrier(0, 10_001, setback: 5000)], 60_000)
  expect first_exit.is_closed([barrier(12_999, 14_000)], 60_000)
  expect first_exit.is_closed([], 12_999) and Exit { ..first_exit, from: -1 }.is_closed([], 60_000)
}

test "a pillar neither closes an exit nor cuts the platform" {
  pillar = Obstacle { ..barrier(12_000, 15_000), kind: :pillar }
  expect site_with(60, [pillar], [first_exit]).fault(doorway(20_000, 21_400)) is none
}

test "the older reasons come first, and the strike last" {
  site = site_with(200, [barrier(5000, 6000)], [first_exit]).with_strike(true)
  (penned, distant) = (doorway(1000, 2400), doorway(111_601, 113_001))
  expect site.fault(penned) == :no_way_out and site.fault(distant) == :too_far
  expect site.fault(Reading { ..penned, narrowest: 0 }) == :touching
  expect site.fault(Reading { ..distant, widest: 201 }) == :wide_gap
  expect site.fault(doorway(111_600, 113_000)) == :strike
}

test "a door may use one exit when the train stops short, and another when it stops long" {
  // 1A is from 112.3 m to 113.7 m, and can go 0.2 m further east and still be 100 m from Exit 1.
  track = track_along(straight_edge(250))
  (start, trouble) = each((212_600, none), (212_601, some(Trouble { fault: :too_far, drift: 3 })))
  exits = [Exit { ..first_exit, to: 13_900 }, Exit { id: 2, from: start, to: 220_000 }]
  expect judge(track, site_with(250, [], exits), plain_train(1), :east, 1150, 5)[0].trouble
    == trouble
}

// The slow model's platform is a row of tiles, each a meter long, so ends often touch and walks
// often tie. It has to stay free of the code that it checks.
const tile_count = 24

data Layout { limits: Limits, obstacles: List<Obstacle>, exits: List<Exit> }

fn any_layout(edit rng: Rng) -> Layout {
  var obstacles = List<Obstacle>(), exits = List<Exit>()
  for id in 0..rng.below(5) {
    (kind, from) = (Kind.all[rng.below(2)], rng.between(-2, tile_count) * 1000)
    to = from + rng.between(1, 3) * 1000
    obstacles.push(Obstacle { id, kind, from, to, setback: rng.between(1199, 1201) })
  }

  for id in 1..=rng.between(1, 4) {
    from = rng.between(-1, tile_count) * 1000
    exits.push(Exit { id, from, to: from + rng.between(1, 3) * 1000 })
  }

  rng.shuffle(edit exits)

  // Doors need so little floor that no obstacle is in their way.
  limits = Limits {
    widest_gap: 200,
    side_room: 0,
    depth: 100,
    least_walkway: rng.between(1199, 1202),
    longest_walk: rng.between(5, 9) * 1000,
  }

  Layout { limits, obstacles, exits }
}

fn Layout.site(self) -> Site { Site(tile_count * 1000, @limits, @obstacles, @exits, false) }

fn tiles(from: Int, to: Int) -> List<Int> {
  List.filled_by((to - from) / 1000, i => from / 1000 + i)
}

fn Layout.has_barrier(self, tile: Int, within: Int) -> Bool {
  @obstacles.any(
    it => it.kind == :barrier and it.setback < within and tiles(it.from, it.to).has(tile)
  )
}

// How many tiles someone crosses, from the far side of their own, to stand before an open exit.
fn Layout.slow_walk(self, start: Int, exit: Exit) -> Int? {
  goal = tiles(exit.from, exit.to)
  if goal.any(tile => tile < 0 or tile >= tile_count or @has_barrier(tile, 9999)) { return none }
  var tile = start, crossed = 0
  while not goal.has(tile) {
    if @has_barrier(tile, @limits.least_walkway) { return none }
    tile += if tile < goal[0] { 1 } else { -1 }
    crossed += 1
  }

  crossed
}

// The walk in millimeters and the exit's number, for the nearest that all of a doorway can get to.
fn Layout.slow_nearest(self, door: Reading) -> (Int, Int)? {
  var found = List<(Int, Int)>()
  for exit in @exits {
    walks = tiles(door.from, door.to).map(tile => @slow_walk(tile, exit))
    if walks.all(it => it is not none) {
      found.push(((walks.filter_map(it => it).max() else 0) * 1000, exit.id))
    }
  }

  found.min()
}

test "each doorway has the exit, the walk and the reason that walking tile by tile finds" (
  seed: u32,
) {
  var rng = random.new(seed)
  (layout, width) = (any_layout(edit rng), rng.between(1, 3))
  site = layout.site()
  for tile in 0..=tile_count - width {
    door = doorway(tile * 1000, (tile + width) * 1000)
    nearest = layout.slow_nearest(door)
    expect site.shortest_walk(door).map(it => (it.length, it.exit.id)) == nearest
    expect site.fault(door) == match nearest {
      none => some(Fault.no_way_out)
      some((walk, _)) if walk > layout.limits.longest_walk => some(Fault.too_far)
      else => none
    }
  }
}

test "a tile is shaded just if nobody can walk from it to an open exit" (seed: u32) {
  var rng = random.new(seed)
  layout = any_layout(edit rng)
  shaded = cut_off_floor(layout.site().ways_out, tile_count * 1000)
  expect shaded.flat_map(it => tiles(it.from, it.to))
    == tiles(0, tile_count * 1000).filter(tile => {
      layout.exits.all(exit => layout.slow_walk(tile, exit) is none)
    })
}
