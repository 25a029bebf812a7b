// Scores every mark along the platform, and picks out the best.
import ./clearance { Site }
import ./survey { Survey, Tolerance }

// Whether one door can open, at each mark.
pub type Lane = List<Bool>

// How many doors can open at each mark, and which.
pub data Scores { counts: List<Int>, lanes: List<Lane> }

// The scores begin at the first mark whose whole tolerance is in the survey, which is
// `survey.first + tolerance`.
pub fn score_marks(site: Site, survey: Survey, tolerance: Tolerance) -> Scores {
  require survey.rows.size > 2 * tolerance
  claim never panics
  claim terminates
  claim result.counts.size == survey.rows.size - 2 * tolerance
  claim every i, count in result.counts {
    count == open_count(site, survey, i, i + 2 * tolerance, survey.doors.size)
  }

  claim result.lanes.size == survey.doors.size
  claim every door, lane in result.lanes {
    lane.size == result.counts.size and every i, is_usable in lane {
      is_usable == stays_clear(site, survey, door, i, i + 2 * tolerance)
    }
  }

  lanes = List.filled_by(survey.doors.size, door => usable_marks(site, survey, door, tolerance))
  var counts = List.filled(survey.rows.size - 2 * tolerance, 0)
  for lane in lanes {
    for i, is_usable in lane {
      if is_usable { counts[i] += 1 }
    }
  }

  Scores { counts, lanes }
}

pub spec fn stays_clear(site: Site, survey: Survey, door: Int, first: Int, last: Int) -> Bool {
  0 <= door < survey.doors.size and every at, row in survey.rows {
    if first <= at <= last { site.is_clear(row[door]) }
  }
}

// How many of the first `doors` doors stay clear from one row to another.
pub spec fn open_count(site: Site, survey: Survey, first: Int, last: Int, doors: Int) -> Int {
  range_list(0, doors).count(door => stays_clear(site, survey, door, first, last))
}

// This looks at each reading once, by remembering where the door last had a fault.
fn usable_marks(site: Site, survey: Survey, door: Size, tolerance: Tolerance) -> Lane {
  require door < survey.doors.size and survey.rows.size > 2 * tolerance
  claim result.size == survey.rows.size - 2 * tolerance
  claim every i, is_usable in result {
    is_usable == stays_clear(site, survey, door, i, i + 2 * tolerance)
  }

  var usable = List<Bool>(), last_fault = -1
  for at, row in survey.rows {
    invariant usable.size == max(0, at - 2 * tolerance) and -1 <= last_fault < at
    invariant last_fault < 0 or not site.is_clear(survey.rows[last_fault][door])
    invariant stays_clear(site, survey, door, last_fault + 1, at - 1)

    if site.fault(row[door]) is not none { last_fault = at }
    if at >= 2 * tolerance { usable.push(last_fault < at - 2 * tolerance) }
  }

  usable
}

// A run of neighboring marks that all open the same doors. `first` and `last` are positions in a
// list of counts.
pub data Plateau { first: Int, last: Int, count: Int }

// A mark in the middle has the most room for a driver who misses by more than the tolerance.
pub fn Plateau.middle(self) -> Int { (@first + @last) / 2 }

pub fn Plateau.slack(self) -> Int { @middle() - @first }

pub spec fn keeps_the_same_doors(lanes: [Lane], first: Int, last: Int) -> Bool {
  every lane in lanes {
    0 <= first and last < lane.size and every i in first..=last { lane[i] == lane[first] }
  }
}

spec fn is_level(counts: [Int], plateau: Plateau) -> Bool {
  0 <= plateau.first <= plateau.last < counts.size
    and every i in plateau.first..=plateau.last { counts[i] == plateau.count }
}

// The run of marks that opens the most doors. A tie goes to the longest run, and then the first.
pub fn best_plateau(counts: [Int], lanes: [Lane]) -> Plateau {
  require not counts.is_empty() and lanes.all(lane => lane.size == counts.size)
  claim is_level(counts, result)
  claim keeps_the_same_doors(lanes, result.first, result.last)
  claim every count in counts { count <= result.count }

  var best = Plateau { first: 0, last: 0, count: counts[0] }, first = 0
  for at, count in counts {
    invariant every i in first..at { counts[i] == counts[first] }
    invariant keeps_the_same_doors(lanes, first, at - 1)

    // One door may shut just as another opens, which leaves the count as it was.
    if count != counts[first] or lanes.any(lane => lane[at] != lane[first]) { first = at }
    is_longer = at - first > best.last - best.first
    if count > best.count or (count == best.count and is_longer) {
      best = Plateau { first, last: at, count }
    }
  }

  best
}

// Marks within 3 m of a better one aren't a real choice.
const least_separation = 30

// Up to three marks, best first. None is offered that would open no door at all.
pub fn recommend(counts: [Int], lanes: [Lane]) -> List<Plateau> {
  require lanes.all(lane => lane.size == counts.size)
  claim result.is_empty() == counts.all(count => count <= 0)
  claim every plateau in result { is_level(counts, plateau) and plateau.count > 0 }
  claim every plateau in result { keeps_the_same_doors(lanes, plateau.first, plateau.last) }
  claim if result.first() is some(best) { counts.all(count => count <= best.count) }

  if counts.is_empty() { return [] }
  var chosen = List<Plateau>(), left: List<Int> = counts
  while chosen.size < 3 {
    invariant left.size == counts.size
    invariant every i, count in left { count == counts[i] or (count == 0 and chosen.size > 0) }

    next = best_plateau(left, lanes)
    if next.count <= 0 { break }
    chosen.push(next)
    left = List.filled_by(left.size, i => {
      if next.first - least_separation <= i <= next.last + least_separation { 0 } else { left[i] }
    })
  }

  chosen
}

// Of the marks that open a door of each train, the run that opens the most doors in all. Each list
// has one train's counts, and the lanes are those of every train's doors.
pub fn best_shared(each_train: [List<Int>], lanes: [Lane]) -> Plateau? {
  require not each_train.is_empty() and not each_train[0].is_empty()
  require each_train.all(counts => counts.size == each_train[0].size)
  claim if result is some(best) {
    0 <= best.first <= best.last < each_train[0].size and every i in best.first..=best.last {
      each_train.sum(counts => counts[i]) == best.count
        and every counts in each_train { counts[i] > 0 }
    }
  }

  claim if result is some(best) { keeps_the_same_doors(lanes, best.first, best.last) }
  claim every i in 0..each_train[0].size {
    if every counts in each_train { counts[i] > 0 } {
      result is some(best) and each_train.sum(counts => counts[i]) <= best.count
    }
  }

  totals = List.filled_by(each_train[0].size, i => {
    if each_train.all(counts => counts[i] > 0) { each_train.sum(counts => counts[i]) } else { 0 }
  })

  best = best_plateau(totals, lanes)
  if best.count > 0 { best } else { none }
}
