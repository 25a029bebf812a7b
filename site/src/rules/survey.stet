// Readings of a train's doors, with the train stopped at each of a run of places.
import ./seating { Reading, Track, like_trains_are_seated_alike }
import ./steps { stop_meters }
import ./train { Direction, DoorId, Train, doors_keep_their_names }

pub type Stop = Int where -5000 <= it <= 5000

// How many steps short of its mark, or past it, a train may stop.
pub type Tolerance = Int where 0 <= it <= 30

// `rows[i][j]` is the reading of `doors[j]`, with the nose at the stop `first + i`.
pub type Survey {
  pub readonly doors: List<DoorId>,
  pub readonly first: Stop,
  pub readonly rows: List<List<Reading>>,
}
  claim every row in @rows { row.size == @doors.size }

pub fn Survey.of(
  track: Track,
  train: Train,
  direction: Direction,
  first: Stop,
  last: Stop,
) -> Survey {
  require first <= last
  claim result.doors == train.platform_doors(direction)
  claim result.first == first and result.rows.size == last - first + 1
  claim every i, row in result.rows { row == read_doors(track, train, direction, first + i) }

  var rows = List<List<Reading>>()
  for stop in first..=last { rows.push(read_doors(track, train, direction, stop)) }
  Survey { doors: train.platform_doors(direction), first, rows }
}

// Reads each door that faces the platform, from the front of the train to the back.
pub fn read_doors(track: Track, train: Train, direction: Direction, stop: Int) -> List<Reading> {
  claim never panics
  claim terminates
  claim result.size == train.platform_doors(direction).size

  // Each reading is of the door in that place in the list, on the seat of that door's own car.
  claim every i, id in train.platform_doors(direction) {
    seat = track.seat_train(train, direction, F64(stop) / 10.0)[id.car]
    result[i] == track.read_door(train, direction, seat, id)
  }

  claim every i, id in train.platform_doors(direction) {
    result[i].is_out_of_use == train.is_out_of_use(id, direction)
  }

  seats = track.seat_train(train, direction, stop_meters(stop))
  train.platform_doors(direction).map(id => track.read_door(train, direction, seats[id.car], id))
}

// A door's reading doesn't depend on which other doors are out of use.
pub proof fn other_doors_read_as_before(
  track: Track,
  train: Train,
  other: Train,
  direction: Direction,
  stop: Int,
  door: Int,
) {
  require train.is_built_like(other) and 0 <= door < train.platform_doors(direction).size

  spec id = train.platform_doors(direction)[door]

  require train.is_out_of_use(id, direction) == other.is_out_of_use(id, direction)

  claim read_doors(track, train, direction, stop)[door]
    == read_doors(track, other, direction, stop)[door]

  doors_keep_their_names(train, other, direction)
  like_trains_are_seated_alike(track, train, other, direction, F64(stop) / 10.0, id.car)
}
