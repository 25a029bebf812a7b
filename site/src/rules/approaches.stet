// How close each of a plan's trains comes to the edge. Finding that is too slow to do at each move
// of a drag, so the page keeps the answers until the track or a train changes.
import ./edge { Edge }
import ./plan { Plan, TrackOffset, lay_track }
import ./seating { Approach, Track }
import ./train { Train }

// A track with what it was laid from, so that it's laid just once however many trains are tried.
pub type LaidTrack { edge: Edge, offset: TrackOffset, pub readonly track: Track }
  claim if lay_track(@edge, @offset) returns track { identical(@track, track) }

pub fn LaidTrack.new(edge: Edge, offset: TrackOffset) -> LaidTrack {
  LaidTrack { edge, offset, track: lay_track(edge, offset) }
}

pub type Approaches { edge: Edge, offset: TrackOffset, found: List<(Train, Approach)> }
  claim if lay_track(@edge, @offset) returns track {
    every it in @found { it.1 == track.closest_approach(it.0) }
  }

pub fn Approaches.new(laid: LaidTrack, trains: [Train]) -> Approaches {
  found = trains.map(train => (train, laid.track.closest_approach(train)))
  Approaches { edge: laid.edge, offset: laid.offset, found }
}

pub fn Approaches.of(plan: Plan) -> Approaches {
  Approaches(LaidTrack(plan.edge, plan.track_offset), plan.train_types.map(it => it.train))
}

// An answer that was found for another track or train is never given.
pub fn Approaches.get(self, plan: Plan, train: Train) -> Approach {
  require @edge == plan.edge and @offset == plan.track_offset
  claim if lay_track(plan.edge, plan.track_offset) returns track {
    result == track.closest_approach(train)
  }

  @found.first_where(it => it.0 == train)?.1 else panic("each of the plan's trains was tried")
}
