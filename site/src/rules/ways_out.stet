// The proof that everyone who leaves an open door can get out.
import ./clearance { Site }
import ./plan { Plan, TrainType }
import ./seating { Reading, Track }
import ./survey { read_doors }
import ./train { Direction }
import ./units { from_meters }

// Whether someone who stands at this place can walk to an open exit within the longest walk, and
// pass no barrier that cuts the platform. It shares nothing with the rules that it's a check on.
spec fn lets_out(plan: Plan, along: Int, length: Int) -> Bool {
  any exit in plan.exits {
    goal = min(max(along, exit.from), exit.to)
    0 <= exit.from
      and exit.to <= length
      and (goal - along).abs() <= plan.limits.longest_walk
      and every it in plan.obstacles {
        is_at_exit = it.from < exit.to and exit.from < it.to
        is_on_the_way = it.from < max(along, goal) and min(along, goal) < it.to
        it.kind == :pillar
          or not (is_at_exit or (is_on_the_way and it.setback < plan.limits.least_walkway))
      }
  }
}

// Nobody is let out where they can't leave. That's so anywhere in an open doorway, at any stop in
// the tolerance. A doorway overlaps where it was a step before, so it's so between the stops too.
pub proof fn everyone_can_get_out(
  plan: Plan,
  track: Track,
  chosen: TrainType,
  direction: Direction,
  door: Int,
  stop: Int,
  along: Int,
) {
  require not plan.exits.is_empty() and plan.may_open(track, chosen, direction, door)
  require (stop - chosen.mark(track, direction)).abs() <= plan.tolerance

  claim if read_doors(track, chosen.train, direction, stop) returns readings {
    if readings[door].from <= along <= readings[door].to {
      lets_out(plan, along, from_meters(track.curve.length))
    }
  }

  reading = read_doors(track, chosen.train, direction, stop)[door]
  clear_doorway_lets_out(plan, plan.site_for(track, chosen.train), reading, along)
}

proof fn clear_doorway_lets_out(plan: Plan, site: Site, door: Reading, along: Int) {
  require site.limits == plan.limits and site.obstacles == plan.obstacles
  require site.ways_out.map(way => way.exit) == plan.exits
  require not plan.exits.is_empty() and site.is_clear(door)
  claim if door.from <= along <= door.to { lets_out(plan, along, site.length) }
}
