// Moves every train to its best mark in each direction.
import ./outlook { outlook_for }
import ./plan { Plan, TrainType, first_mark, last_mark, lay_track, nearest_mark }
import ./seating { Track }
import ./train { Direction }
import ./verdict { Mark }

pub fn with_best_marks(plan: Plan) -> Plan {
  claim identical(result, Plan { ..plan, train_types: result.train_types })
  claim result.train_types.size == plan.train_types.size
  claim if lay_track(plan.edge, plan.track_offset) returns track {
    every i, it in plan.train_types { result.train_types[i] == at_best_marks(plan, track, it) }
  }

  track = lay_track(plan.edge, plan.track_offset)
  Plan { ..plan, train_types: plan.train_types.map(it => at_best_marks(plan, track, it)) }
}

fn at_best_marks(plan: Plan, track: Track, it: TrainType) -> TrainType {
  claim never panics
  claim terminates
  claim (result.id, result.name, result.train) == (it.id, it.name, it.train)
  claim if not track.clears(it.train) { result == it }
  claim every direction: Direction {
    every mark in first_mark..=last_mark(track) {
      plan.score(track, it.train, direction, mark)
        <= plan.score(track, it.train, direction, result.mark(track, direction))
    }
  }

  TrainType {
    ..it,
    east_mark: best_mark(plan, track, it, :east),
    west_mark: best_mark(plan, track, it, :west),
  }
}

// A train keeps its mark if no door could open at any other.
fn best_mark(plan: Plan, track: Track, it: TrainType, direction: Direction) -> Mark {
  claim every mark in first_mark..=last_mark(track) {
    plan.score(track, it.train, direction, mark)
      <= plan.score(track, it.train, direction, nearest_mark(track, result))
  }

  outlook_for(plan, track, it.train, direction).suggestions.first()?.mark
    else it.entered_mark(direction)
}
