// Decides which doors may open when a train stops at a mark.
import ./clearance { Fault, Site }
import ./seating { Reading, Track }
import ./survey { Stop, Survey, Tolerance, read_doors }
import ./train { Direction, DoorId, Train, are_in_order }

pub type Mark = Int where -200 <= it <= 4500

// The fault that's nearest to the mark, with the train `drift` steps east of it. It's a strike only
// if the door has no other.
pub data Trouble { fault: Fault, drift: Int }

// `swept` takes in every reading across the tolerance.
pub data Verdict { key id: DoorId, at_mark: Reading, swept: Reading, trouble: Trouble? }

pub fn Verdict.is_open(self) -> Bool { @trouble is none }

// Whether the door at this place in `platform_doors` is clear at every stop in the tolerance, on
// both sides of the mark.
pub spec fn is_usable(
  track: Track,
  site: Site,
  train: Train,
  direction: Direction,
  mark: Mark,
  tolerance: Tolerance,
  door: Int,
) -> Bool {
  0 <= door < train.platform_doors(direction).size
    and every stop in mark - tolerance..=mark + tolerance {
      site.is_clear(read_doors(track, train, direction, stop)[door])
    }
}

pub spec fn usable_count(
  track: Track,
  site: Site,
  train: Train,
  direction: Direction,
  mark: Mark,
  tolerance: Tolerance,
) -> Int {
  range_list(0, train.platform_doors(direction).size)
    .count(door => is_usable(track, site, train, direction, mark, tolerance, door))
}

pub fn judge(
  track: Track,
  site: Site,
  train: Train,
  direction: Direction,
  mark: Mark,
  tolerance: Tolerance,
) -> List<Verdict> {
  claim never panics
  claim terminates
  claim result.map(it => it.id) == train.platform_doors(direction)
  claim every door, verdict in result {
    verdict.is_open() == is_usable(track, site, train, direction, mark, tolerance, door)
  }

  claim open_doors(result).size == usable_count(track, site, train, direction, mark, tolerance)

  // A door that's out of use is shut for that, ahead of any other reason. No other door is.
  claim every verdict in result {
    if train.is_out_of_use(verdict.id, direction) {
      verdict.trouble == Trouble { fault: :out_of_use, drift: 0 }
    } else {
      verdict.trouble?.fault != :out_of_use
    }
  }

  // The figures that are shown beside a door are its own, and leave out no stop in the tolerance.
  claim every door, verdict in result {
    verdict.at_mark == read_doors(track, train, direction, mark)[door]
      and every stop in mark - tolerance..=mark + tolerance {
        takes_in(verdict.swept, read_doors(track, train, direction, stop)[door])
      }
  }

  nearby = Survey.of(track, train, direction, mark - tolerance, mark + tolerance)
  List.filled_by(nearby.doors.size, door => {
    judge_door(site, nearby.doors[door], nearby.rows.map(row => row[door]), tolerance)
  })
}

// The readings run from west to east, and the middle one is at the mark.
fn judge_door(site: Site, id: DoorId, readings: [Reading], tolerance: Tolerance) -> Verdict {
  require readings.size == 2 * tolerance + 1
  claim result.id == id and result.at_mark == readings[tolerance]
  claim result.is_open() == every reading in readings { site.is_clear(reading) }
  claim every reading in readings { takes_in(result.swept, reading) }
  claim (result.trouble?.fault == :strike)
    == (site.is_struck and every reading in readings { site.fault(reading) == :strike })
  claim if readings[tolerance].is_out_of_use {
    result.trouble == Trouble { fault: :out_of_use, drift: 0 }
  }

  claim if result.trouble?.fault == :out_of_use { readings.any(it => it.is_out_of_use) }

  // A strike is at every stop, so it would hide a door's own fault that's further from the mark.
  var trouble = nearest_trouble(site.with_strike(false), readings, tolerance)
  if trouble is none and site.is_struck { trouble = Trouble { fault: :strike, drift: 0 } }
  Verdict { id, at_mark: readings[tolerance], swept: sweep(readings), trouble }
}

fn nearest_trouble(site: Site, readings: [Reading], tolerance: Tolerance) -> Trouble? {
  require readings.size == 2 * tolerance + 1
  claim (result is none) == every reading in readings { site.is_clear(reading) }

  // The reason that's given is a real one, and the door is clear at every stop nearer the mark.
  claim if result is some(Trouble { fault, drift }) {
    drift.abs() <= tolerance
      and site.fault(readings[tolerance + drift]) == fault
      and every i, reading in readings {
        (i - tolerance).abs() >= drift.abs() or site.is_clear(reading)
      }
  }

  for drift in 0..=tolerance {
    // The search works outward from the mark, and all that it has passed is clear.
    invariant every i in 0..readings.size {
      if (i - tolerance).abs() < drift { site.is_clear(readings[i]) }
    }

    if site.fault(readings[tolerance + drift]) is some(fault) { return Trouble { fault, drift } }
    if site.fault(readings[tolerance - drift]) is some(fault) {
      return Trouble { fault, drift: -drift }
    }
  }

  none
}

spec fn takes_in(swept: Reading, reading: Reading) -> Bool {
  swept.from <= reading.from
    and reading.to <= swept.to
    and swept.narrowest <= reading.narrowest
    and reading.widest <= swept.widest
}

fn sweep(readings: [Reading]) -> Reading {
  require not readings.is_empty()
  claim every reading in readings { takes_in(result, reading) }

  // It takes in no more than it has to.
  claim readings.any(it => it.from == result.from) and readings.any(it => it.to == result.to)
  claim readings.any(it => it.narrowest == result.narrowest)
  claim readings.any(it => it.widest == result.widest)

  var swept = readings[0]
  for reading in readings {
    swept = Reading {
      ..swept,
      from: min(swept.from, reading.from),
      to: max(swept.to, reading.to),
      narrowest: min(swept.narrowest, reading.narrowest),
      widest: max(swept.widest, reading.widest),
    }
  }

  swept
}

pub fn open_doors(verdicts: [Verdict]) -> List<DoorId> {
  claim every id: DoorId {
    result.has(id) == any it in verdicts { it.id == id and it.is_open() }
  }

  claim result.size == verdicts.count(it => it.is_open())

  verdicts.filter(it => it.is_open()).map(it => it.id)
}

pub fn shut_doors(verdicts: [Verdict]) -> List<DoorId> {
  claim every id: DoorId {
    result.has(id) == any it in verdicts { it.id == id and not it.is_open() }
  }

  claim result.size == verdicts.size - verdicts.count(it => it.is_open())

  verdicts.filter(it => not it.is_open()).map(it => it.id)
}

// A door on the platform's side is on one list or the other, never both. No other door is on
// either.
pub proof fn each_door_is_open_or_shut(
  track: Track,
  site: Site,
  train: Train,
  direction: Direction,
  mark: Mark,
  tolerance: Tolerance,
  id: DoorId,
) {
  claim if judge(track, site, train, direction, mark, tolerance) returns verdicts {
    (is_open, is_shut) = (open_doors(verdicts).has(id), shut_doors(verdicts).has(id))
    (is_open or is_shut) == train.faces_platform(id, direction) and not (is_open and is_shut)
  }
}
