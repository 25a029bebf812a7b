// The exits in the back wall, and the floor from which each can be reached.
import json { Json }
import ./obstacles { Obstacle }
import ./units { Millimeters, Stretch }

// It takes up the back wall between `from` and `to`, which are measured along the edge.
pub data Exit { key id: Int, from: Millimeters, to: Millimeters } where from < to

pub Exit is Json

pub fn Exit.name(self) -> Text { "Exit {@id}" }

pub fn Exit.stretch(self) -> Stretch { Stretch { from: @from, to: @to } }

pub fn Exit.moved_to(self, next: Stretch) -> Exit { Exit { ..self, from: next.from, to: next.to } }

pub spec fn Exit.is_open(self, obstacles: [Obstacle], platform: Millimeters) -> Bool {
  0 <= @from
    and @to <= platform
    and every it in obstacles { it.kind != :barrier or it.to <= @from or @to <= it.from }
}

pub fn Exit.is_closed(self, obstacles: [Obstacle], platform: Millimeters) -> Bool {
  claim result == not @is_open(obstacles, platform)

  @from < 0
    or @to > platform
    or obstacles.any(it => it.kind == :barrier and it.from < @to and @from < it.to)
}

// Whether no barrier cuts the platform anywhere between two places.
pub spec fn is_passable(obstacles: [Obstacle], least_walkway: Int, west: Int, east: Int) -> Bool {
  every it in obstacles {
    it.kind != :barrier or it.setback >= least_walkway or it.to <= west or east <= it.from
  }
}

// An exit, with the floor that leads to it. That runs each way to a barrier that cuts the platform,
// or to its end, and is none if the exit is closed. It's found once for all the doors and stops.
pub data WayOut { exit: Exit, floor: Stretch? }

pub spec fn WayOut.fits(
  self,
  obstacles: [Obstacle],
  least_walkway: Int,
  platform: Millimeters,
) -> Bool {
  floor = @floor else return not @exit.is_open(obstacles, platform)
  cuts = obstacles.filter(it => it.kind == :barrier and it.setback < least_walkway)
  @exit.is_open(obstacles, platform)
    and 0 <= floor.from <= @exit.from
    and @exit.to <= floor.to <= platform
    and is_passable(obstacles, least_walkway, floor.from, floor.to)
    and (floor.from == 0 or cuts.any(it => it.to == floor.from))
    and (floor.to == platform or cuts.any(it => it.from == floor.to))
}

pub fn WayOut.new(
  exit: Exit,
  obstacles: [Obstacle],
  least_walkway: Int,
  platform: Millimeters,
) -> WayOut {
  claim never panics
  claim result.exit == exit and result.fits(obstacles, least_walkway, platform)

  if exit.is_closed(obstacles, platform) { return WayOut { exit, floor: none } }
  var from: Millimeters = 0, to = platform
  for it in obstacles {
    if it.kind != :barrier or it.setback >= least_walkway { continue }
    if it.to <= exit.from { from = max(from, it.to) } else { to = min(to, it.from) }
  }

  WayOut { exit, floor: Stretch { from, to } }
}

// The floor that leads to no open exit, from west to east. With no exits, none is judged to be so.
pub fn cut_off_floor(ways_out: [WayOut], platform: Millimeters) -> List<Stretch> {
  if ways_out.is_empty() { return [] }

  var cut_off = List<Stretch>(), from: Millimeters = 0
  for floor in ways_out.filter_map(way => way.floor).sorted_by(it => it.from) {
    if from < floor.from { cut_off.push(Stretch { from, to: floor.from }) }
    from = max(from, floor.to)
  }

  if from < platform { cut_off.push(Stretch { from, to: platform }) }
  cut_off
}
