// The numbers that apply to a whole plan, with the words and the limits for entering them.
import ./plan { Plan }
import ./steps { step }
import ./units { Unit }

// The limits are in millimeters, whatever the unit.
pub table Setting | label: Str           | unit: Unit | least: Int | most: Int | hint: Str {
  tolerance       | "Stopping tolerance" | :m         | 0          | 3000      | "Each way, in steps of 0.1 m"
  widest_gap      | "Widest gap"         | :mm        | 20         | 600       | "Anywhere along a door's sill"
  depth           | "Clear floor"        | :m         | 100        | 5000      | "In from the edge, at each door"
  side_room       | "Side room"          | :m         | 0          | 2000      | "On each side of a doorway"
  least_walkway   | "Least walkway"      | :m         | 500        | 5000      | "To get past a barrier"
  longest_walk    | "Longest walk"       | :m         | 5000       | 400_000   | "From a door to an exit"
  track_offset    | "Track offset"       | :mm        | 1000       | 2500      | "From its center line to the edge"
}

pub fn Setting.get(self, plan: Plan) -> Int {
  match self {
    :tolerance => plan.tolerance * step
    :widest_gap => plan.limits.widest_gap
    :depth => plan.limits.depth
    :side_room => plan.limits.side_room
    :least_walkway => plan.limits.least_walkway
    :longest_walk => plan.limits.longest_walk
    :track_offset => plan.track_offset
  }
}

pub fn Setting.set(self, edit plan: Plan, length: Int) {
  require @least <= length <= @most

  claim never panics

  // A tolerance that was rounded down could open a door that isn't safe.
  claim length <= @get(plan) < length + step
  claim self == :tolerance or @get(plan) == length
  claim every other: Setting { other == self or other.get(plan) == other.get(old plan) }

  match self {
    :tolerance => plan.tolerance = length.ceil_div(step)
    :widest_gap => plan.limits.widest_gap = length
    :depth => plan.limits.depth = length
    :side_room => plan.limits.side_room = length
    :least_walkway => plan.limits.least_walkway = length
    :longest_walk => plan.limits.longest_walk = length
    :track_offset => plan.track_offset = length
  }
}
