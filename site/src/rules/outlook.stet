// What each mark on the platform would mean for a train, in terms of marks and not of positions in
// a list.
import ./clearance { Fault, Site }
import ./marks { Plateau, best_shared, count_open_doors, recommend }
import ./plan { first_mark, last_mark }
import ./seating { Track }
import ./survey { Survey, Tolerance }
import ./train { Direction, Train }
import ./verdict { Mark }

// As many doors would open at any mark within `slack` steps of this one.
pub data Suggestion { key mark: Mark, open_count: Int, slack: Int }

// `counts[i]` is how many doors can open at the mark `first_mark + i`.
pub data Outlook { door_count: Int, counts: List<Int>, suggestions: List<Suggestion> }

// This is the slow part, and it doesn't depend on the obstacles or the limits.
pub fn survey_platform(
  track: Track,
  train: Train,
  direction: Direction,
  tolerance: Tolerance,
) -> Survey {
  Survey.of(track, train, direction, first_mark - tolerance, last_mark(track) + tolerance)
}

pub fn Outlook.new(site: Site, whole: Survey, tolerance: Tolerance) -> Outlook {
  counts = count_open_doors(site, whole, tolerance)
  Outlook { door_count: whole.doors.size, counts, suggestions: recommend(counts).map(suggest) }
}

fn suggest(plateau: Plateau) -> Suggestion {
  Suggestion {
    mark: first_mark + plateau.middle(),
    open_count: plateau.count,
    slack: plateau.slack(),
  }
}

pub fn shared_suggestion(outlooks: [Outlook]) -> Suggestion {
  suggest(best_shared(outlooks.map(it => it.counts)))
}

// A fault shuts one door at every mark from `first` to `last`. Those may be beyond the last mark.
pub data Closure { door: Int, fault: Fault, first: Int, last: Int }

// A fault at some stop rules out all the marks within the tolerance of it, so closures may overlap.
pub fn find_closures(site: Site, whole: Survey, tolerance: Tolerance) -> List<Closure> {
  var closures = List<Closure>()
  for door in 0..whole.doors.size {
    var previous: Fault? = none
    for at, row in whole.rows {
      (stop, found) = (whole.first + at, site.fault(row[door]))
      if found is some(fault) {
        if found == previous {
          closures[closures.size - 1].last += 1
        } else {
          closures.push(Closure { door, fault, first: stop - tolerance, last: stop + tolerance })
        }
      }

      previous = found
    }
  }

  closures
}
