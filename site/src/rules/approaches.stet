// How close each of a plan's trains comes to the edge. Finding that is too slow to do at each move
// of a drag, so the page keeps the answers until the track or a train changes.
import ./edge { Edge }
import ./plan { Plan, TrackOffset, lay_track }
import ./seating { Approach }
import ./train { Train }

pub type Approaches { edge: Edge, offset: TrackOffset, found: List<(Train, Approach)> }
  claim if lay_track(@edge, @offset) returns track {
    every it in @found { it.1 == track.closest_approach(it.0) }
  }

pub fn Approaches.new(edge: Edge, offset: TrackOffset, trains: [Train]) -> Approaches {
  track = lay_track(edge, offset)
  Approaches { edge, offset, found: trains.map(train => (train, track.closest_approach(train))) }
}

pub fn Approaches.of(plan: Plan) -> Approaches {
  Approaches(plan.edge, plan.track_offset, plan.train_types.map(it => it.train))
}

// An answer that was found for another track or train is never given.
pub fn Approaches.get(self, plan: Plan, train: Train) -> Approach {
  require @edge == plan.edge and @offset == plan.track_offset
  claim if lay_track(plan.edge, plan.track_offset) returns track {
    result == track.closest_approach(train)
  }

  @found.first_where(it => it.0 == train)?.1 else panic("each of the plan's trains was tried")
}
