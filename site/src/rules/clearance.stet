// Whether a doorway is clear, with the train standing in one exact place.
import json { Json }
import ./exits { Exit, WayOut, is_passable }
import ./obstacles { Obstacle }
import ./seating { Reading }
import ./units { Millimeters }

pub type Gap = Int where 20 <= it <= 600
pub type SideRoom = Int where 0 <= it <= 2000
pub type Depth = Int where 100 <= it <= 5000
pub type Walkway = Int where 500 <= it <= 5000
pub type WalkLimit = Int where 5000 <= it <= 400_000

// A door needs clear floor in front of it, which is `depth` deep and `side_room` wider on each
// side. A barrier that's less than `least_walkway` in from the edge cuts the platform.
pub data Limits {
  widest_gap: Gap,
  side_room: SideRoom,
  depth: Depth,
  least_walkway: Walkway = 1200,
  longest_walk: WalkLimit = 100_000,
}

pub Limits is Json

// The platform as one train finds it. `is_struck` is whether that train would strike it anywhere.
pub type Site {
  pub readonly length: Millimeters,
  pub readonly limits: Limits,
  pub readonly obstacles: List<Obstacle>,
  pub readonly ways_out: List<WayOut>,
  pub readonly is_struck: Bool,
}
  claim every way in @ways_out { way.fits(@obstacles, @limits.least_walkway, @length) }

pub fn Site.new(
  length: Millimeters,
  limits: Limits,
  obstacles: [Obstacle],
  exits: [Exit],
  is_struck: Bool,
) -> Site {
  ways_out = exits.map(exit => WayOut(exit, obstacles, limits.least_walkway, length))
  Site { length, limits, obstacles, ways_out, is_struck }
}

pub fn Site.with_strike(self, is_struck: Bool) -> Site { Site { ..self, is_struck } }

pub table Fault | label: Str {
  out_of_use    | "Out of use"
  off_platform  | "Off the platform"
  barrier       | "Barrier"
  pillar        | "Pillar"
  wide_gap      | "Wide gap"
  touching      | "Touches the edge"
  no_way_out    | "No way out"
  too_far       | "Too far from an exit"
  strike        | "The train would strike"
}

pub spec fn Site.is_clear(self, door: Reading) -> Bool {
  not @is_struck
    and not door.is_out_of_use
    and 0 <= door.from
    and door.to <= @length
    and 0 < door.narrowest
    and door.widest <= @limits.widest_gap
    and every obstacle in @obstacles {
      obstacle.setback >= @limits.depth
        or obstacle.to + @limits.side_room <= door.from
        or door.to + @limits.side_room <= obstacle.from
    }
    and (@ways_out.is_empty() or any way in @ways_out {
      @reaches(door, way.exit) and walk_length(door, way.exit) <= @limits.longest_walk
    })
}

// The exit is open, and no barrier cuts the platform at the doorway or on the way from it.
pub spec fn Site.reaches(self, door: Reading, exit: Exit) -> Bool {
  (west, east) = (min(door.from, exit.from), max(door.to, exit.to))
  exit.is_open(@obstacles, @length) and is_passable(@obstacles, @limits.least_walkway, west, east)
}

// From the doorway's farthest part to the exit's nearest.
pub fn walk_length(door: Reading, exit: Exit) -> Int {
  max(0, max(exit.from - door.from, door.to - exit.to))
}

pub data Walk { exit: Exit, length: Int }

// The walk to the nearest exit that a doorway reaches. A tie goes to the lower number.
pub fn Site.shortest_walk(self, door: Reading) -> Walk? {
  claim if result is some(walk) {
    @ways_out.any(way => way.exit == walk.exit)
      and @reaches(door, walk.exit)
      and walk.length == walk_length(door, walk.exit)
  }

  claim every way in @ways_out {
    if 0 <= door.from and door.to <= @length and @reaches(door, way.exit) {
      length = walk_length(door, way.exit)
      result is some(walk)
        and (walk.length < length or (walk.length == length and walk.exit.id <= way.exit.id))
    }
  }

  var shortest: Walk? = none
  for way in @ways_out {
    floor = way.floor else continue
    if door.from < floor.from or door.to > floor.to { continue }
    length = walk_length(door, way.exit)
    if shortest is some(best) and (best.length, best.exit.id) <= (length, way.exit.id) { continue }
    shortest = Walk { exit: way.exit, length }
  }

  shortest
}

// If a doorway has several faults, this gives the first in Fault's order.
pub fn Site.fault(self, door: Reading) -> Fault? {
  claim (result is none) == @is_clear(door)
  claim (result == :out_of_use) == door.is_out_of_use

  // With no exits, no door is shut for want of one. With only closed ones, none is clear.
  claim if @ways_out.is_empty() { result != :no_way_out and result != :too_far }
  claim if result is none and not @ways_out.is_empty() {
    any way in @ways_out { way.exit.is_open(@obstacles, @length) }
  }

  spec is_reached = any way in @ways_out { @reaches(door, way.exit) }
  claim if result == :no_way_out { not is_reached }
  claim if result == :too_far { is_reached }

  if door.is_out_of_use { return :out_of_use }
  if door.from < 0 or door.to > @length { return :off_platform }
  if @obstacles.any(it => it.kind == :barrier and @blocks(it, door)) { return :barrier }
  if @obstacles.any(it => it.kind == :pillar and @blocks(it, door)) { return :pillar }
  if door.widest > @limits.widest_gap { return :wide_gap }
  if door.narrowest <= 0 { return :touching }
  if not @ways_out.is_empty() {
    walk = @shortest_walk(door) else return :no_way_out
    if walk.length > @limits.longest_walk { return :too_far }
  }

  if @is_struck { return :strike }
  none
}

// The widest gap along a sill. It's none if there's no edge to measure some of it to, whether or
// not the door is in use.
pub fn Site.gap(self, door: Reading) -> Int? {
  claim (result is none) == (@fault(Reading { ..door, is_out_of_use: false }) == :off_platform)
  claim if result is some(gap) { gap == door.widest }

  if door.from < 0 or door.to > @length { none } else { door.widest }
}

fn Site.blocks(self, obstacle: Obstacle, door: Reading) -> Bool {
  obstacle.setback < @limits.depth
    and obstacle.from < door.to + @limits.side_room
    and door.from - @limits.side_room < obstacle.to
}

// Doors are read at every 10 cm, and are much wider than that. So one reading overlaps the next,
// and nothing can hide between them. Wherever someone steps out over that stretch, `inward` from
// the edge, they're on the platform and aren't walking into anything.
pub proof fn nobody_steps_into_harm(
  site: Site,
  here: Reading,
  next: Reading,
  along: Int,
  inward: Int,
) {
  require site.fault(here) is none and site.fault(next) is none
  require next.from < here.to and here.from < next.to
  require min(here.from, next.from) < along < max(here.to, next.to)
  require 0 <= inward < site.limits.depth

  claim 0 < along < site.length
  claim not site.obstacles.any(it => it.from <= along <= it.to and it.setback <= inward)
}
