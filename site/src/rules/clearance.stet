// Whether a doorway is clear, with the train standing in one exact place.
import json { Json }
import ./seating { Reading }
import ./units { Millimeters }

pub table Kind | label: Str {
  pillar       | "Pillar"
  barrier      | "Barrier"
}

pub type Setback = Int where 0 <= it <= 5000

// It takes up the platform between `from` and `to`, and begins `setback` in from the edge.
pub data Obstacle { key id: Int, kind: Kind, from: Millimeters, to: Millimeters, setback: Setback }
  where from < to

pub type Gap = Int where 20 <= it <= 600
pub type SideRoom = Int where 0 <= it <= 2000
pub type Depth = Int where 100 <= it <= 5000

// A door needs clear floor in front of it, which is `depth` deep and `side_room` wider on each
// side.
pub data Limits { widest_gap: Gap, side_room: SideRoom, depth: Depth }

pub Obstacle is Json
pub Limits is Json

// The platform as one train finds it. `is_struck` is whether that train would strike it anywhere.
pub data Site { length: Millimeters, limits: Limits, obstacles: List<Obstacle>, is_struck: Bool }

pub table Fault | label: Str {
  off_platform  | "Off the platform"
  barrier       | "Barrier"
  pillar        | "Pillar"
  wide_gap      | "Wide gap"
  touching      | "Touches the edge"
  strike        | "The train would strike"
}

pub spec fn Site.is_clear(self, door: Reading) -> Bool {
  not @is_struck
    and 0 <= door.from
    and door.to <= @length
    and 0 < door.narrowest
    and door.widest <= @limits.widest_gap
    and every obstacle in @obstacles {
      obstacle.setback >= @limits.depth
        or obstacle.to + @limits.side_room <= door.from
        or door.to + @limits.side_room <= obstacle.from
    }
}

// If a doorway has several faults, this gives the first in Fault's order.
pub fn Site.fault(self, door: Reading) -> Fault? {
  claim (result is none) == @is_clear(door)

  if door.from < 0 or door.to > @length { return :off_platform }
  if @obstacles.any(it => it.kind == :barrier and @blocks(it, door)) { return :barrier }
  if @obstacles.any(it => it.kind == :pillar and @blocks(it, door)) { return :pillar }
  if door.widest > @limits.widest_gap { return :wide_gap }
  if door.narrowest <= 0 { return :touching }
  if @is_struck { return :strike }
  none
}

// The widest gap along a sill. It's none if there's no edge to measure some of it to.
pub fn Site.gap(self, door: Reading) -> Int? {
  claim (result is none) == (@fault(door) == :off_platform)
  claim if result is some(gap) { gap == door.widest }

  if door.from < 0 or door.to > @length { none } else { door.widest }
}

fn Site.blocks(self, obstacle: Obstacle, door: Reading) -> Bool {
  obstacle.setback < @limits.depth
    and obstacle.from < door.to + @limits.side_room
    and door.from - @limits.side_room < obstacle.to
}

// Doors are read at every 10 cm, and are much wider than that. So one reading overlaps the next,
// and nothing can hide between them. Wherever someone steps out over that stretch, `inward` from
// the edge, they're on the platform and aren't walking into anything.
pub proof fn nobody_steps_into_harm(
  site: Site,
  here: Reading,
  next: Reading,
  along: Int,
  inward: Int,
) {
  require site.fault(here) is none and site.fault(next) is none
  require next.from < here.to and here.from < next.to
  require min(here.from, next.from) < along < max(here.to, next.to)
  require 0 <= inward < site.limits.depth

  claim 0 < along < site.length
  claim not site.obstacles.any(it => it.from <= along <= it.to and it.setback <= inward)
}
