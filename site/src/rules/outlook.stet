// What each mark on the platform would mean for a train, in terms of marks and not of positions in
// a list.
import ./clearance { Fault, Site }
import ./marks {
  Lane, Plateau, Scores, best_shared, keeps_the_same_doors, open_count, recommend, score_marks,
  stays_clear,
}
import ./plan { Plan, TrainType, first_mark, last_mark }
import ./seating { Track }
import ./survey { Survey, Tolerance, read_doors }
import ./train { Direction, Train }
import ./verdict { Mark, is_usable, open_doors, usable_count }

// The same doors would open at any mark within `slack` steps of this one.
pub data Suggestion { key mark: Mark, open_count: Int, slack: Int }

// `counts[i]` is how many doors can open at the mark `first_mark + i`.
pub data Outlook {
  can_run: Bool,
  door_count: Int,
  counts: List<Int>,
  lanes: List<Lane>,
  suggestions: List<Suggestion>,
}

// This is the slow part, and it doesn't depend on the obstacles or the limits.
pub fn survey_platform(
  track: Track,
  train: Train,
  direction: Direction,
  tolerance: Tolerance,
) -> Survey {
  Survey.of(track, train, direction, first_mark - tolerance, last_mark(track) + tolerance)
}

pub fn Outlook.new(site: Site, whole: Survey, tolerance: Tolerance) -> Outlook {
  claim result.can_run == not site.is_struck and result.door_count == whole.doors.size
  claim result.counts == score_marks(site, whole, tolerance).counts
  claim result.lanes == score_marks(site, whole, tolerance).lanes
  claim result.is_well_advised()
  claim if site.is_struck { result.suggestions.is_empty() }
  claim every it in result.suggestions {
    keeps_the_same_doors(
      result.lanes,
      it.mark - it.slack - first_mark,
      it.mark + it.slack - first_mark,
    )
  }

  Scores { counts, lanes } = score_marks(site, whole, tolerance)
  suggestions = recommend(counts, lanes).map(suggest)
  Outlook { can_run: not site.is_struck, door_count: whole.doors.size, counts, lanes, suggestions }
}

// The page does these two steps apart, so that it can keep the survey while a barrier is dragged.
pub fn outlook_for(plan: Plan, track: Track, train: Train, direction: Direction) -> Outlook {
  claim never panics
  claim terminates
  claim result.counts.size == last_mark(track) - first_mark + 1
  claim every mark in first_mark..=last_mark(track) {
    result.counts[mark - first_mark] == plan.score(track, train, direction, mark)
  }

  claim result.is_well_advised()
  claim result.can_run == track.clears(train)
  claim if not track.clears(train) { result.suggestions.is_empty() }

  whole = survey_platform(track, train, direction, plan.tolerance)
  prove every mark in first_mark..=last_mark(track) {
    open_count(
      plan.site_for(track, train),
      whole,
      mark - first_mark,
      mark - first_mark + 2 * plan.tolerance,
      whole.doors.size,
    ) == plan.score(track, train, direction, mark)
  } by {
    survey_agrees(track, plan.site_for(track, train), train, direction, whole, mark, plan.tolerance)
  }

  Outlook(plan.site_for(track, train), whole, plan.tolerance)
}

// Counting doors in a survey of the whole platform comes to the same as judging them at one mark.
proof fn survey_agrees(
  track: Track,
  site: Site,
  train: Train,
  direction: Direction,
  whole: Survey,
  mark: Mark,
  tolerance: Tolerance,
) {
  require whole.doors == train.platform_doors(direction)
  require every i, row in whole.rows { row == read_doors(track, train, direction, whole.first + i) }
  require whole.first <= mark - tolerance and mark + tolerance < whole.first + whole.rows.size
  claim open_count(
    site,
    whole,
    mark - tolerance - whole.first,
    mark + tolerance - whole.first,
    whole.doors.size,
  ) == usable_count(track, site, train, direction, mark, tolerance)

  claim every door in 0..whole.doors.size {
    stays_clear(site, whole, door, mark - tolerance - whole.first, mark + tolerance - whole.first)
      == is_usable(track, site, train, direction, mark, tolerance, door)
  }
}

// Every mark within a suggestion's slack has the count that it gives, and none beats the first.
// There's no suggestion only if no mark opens a door.
pub spec fn Outlook.is_well_advised(self) -> Bool {
  best = @suggestions.first()?.open_count else 0
  (every count in @counts { count <= best }) and every it in @suggestions {
    (from, to) = (it.mark - it.slack - first_mark, it.mark + it.slack - first_mark)
    it.open_count > 0
      and 0 <= from <= to < @counts.size
      and every i in from..=to { @counts[i] == it.open_count }
  }
}

// How many doors a train's list has as open, at its own mark.
spec fn listed_open(plan: Plan, track: Track, it: TrainType, direction: Direction) -> Int {
  open_doors(plan.verdicts(track, it, track.closest_approach(it.train), direction)).size
}

// This ties the advice to the door lists. Wherever the planner has put a train's mark, the number
// of doors that are listed as open is what the chart shows there, and what any suggestion for that
// place promised. It's never more than the first suggestion opens.
pub proof fn advice_matches_the_door_lists(
  plan: Plan,
  track: Track,
  chosen: TrainType,
  direction: Direction,
) {
  claim if outlook_for(plan, track, chosen.train, direction) returns outlook {
    mark = chosen.mark(track, direction)
    listed = listed_open(plan, track, chosen, direction)
    listed == outlook.counts[mark - first_mark]
      and listed <= (outlook.suggestions.first()?.open_count else 0)
      and every it in outlook.suggestions {
        first_mark <= it.mark <= last_mark(track)
          and if (mark - it.mark).abs() <= it.slack { listed == it.open_count }
      }
  }
}

// A driver opens the doors that are listed for the mark, wherever the train has stopped. So within
// the room to spare, the usable doors have to be the very same ones, and not just as many.
pub proof fn room_to_spare_keeps_the_same_doors(
  plan: Plan,
  track: Track,
  train: Train,
  direction: Direction,
  nearby: Mark,
  door: Int,
) {
  claim if outlook_for(plan, track, train, direction) returns outlook {
    site = plan.site_for(track, train)
    every it in outlook.suggestions {
      if (nearby - it.mark).abs() <= it.slack {
        is_usable(track, site, train, direction, nearby, plan.tolerance, door)
          == is_usable(track, site, train, direction, it.mark, plan.tolerance, door)
      }
    }
  }

  (site, whole) =
    (plan.site_for(track, train), survey_platform(track, train, direction, plan.tolerance))
  lane = Outlook(site, whole, plan.tolerance).lanes.get(door) else return
  prove every mark in first_mark..=last_mark(track) {
    lane[mark - first_mark] == is_usable(track, site, train, direction, mark, plan.tolerance, door)
  } by {
    survey_agrees(track, site, train, direction, whole, mark, plan.tolerance)
  }
}

// A door that's out of use isn't among those that are counted, at any mark. It's still in the
// total.
pub proof fn only_doors_in_use_are_counted(
  plan: Plan,
  track: Track,
  train: Train,
  direction: Direction,
  mark: Mark,
) {
  require first_mark <= mark <= last_mark(track)

  spec site = plan.site_for(track, train)
  spec ids = train.platform_doors(direction)
  claim if outlook_for(plan, track, train, direction) returns outlook {
    outlook.door_count == ids.size
      and outlook.counts[mark - first_mark] == range_list(0, ids.size)
        .count(door => is_usable(track, site, train, direction, mark, plan.tolerance, door))
  }

  claim every door, id in ids {
    if train.is_out_of_use(id, direction) {
      not is_usable(track, site, train, direction, mark, plan.tolerance, door)
    }
  }
}

fn suggest(plateau: Plateau) -> Suggestion {
  Suggestion {
    mark: first_mark + plateau.middle(),
    open_count: plateau.count,
    slack: plateau.slack(),
  }
}

// The one mark for all the trains that can run. It's none if no mark opens a door of each.
pub fn shared_suggestion(outlooks: [Outlook]) -> Suggestion? {
  require outlooks.any(it => it.can_run)
  require every it in outlooks { it.counts.size == outlooks[0].counts.size }
  claim if result is some(shared) {
    at = shared.mark - first_mark
    0 <= at < outlooks[0].counts.size
      and serves_all(outlooks, at)
      and shared.open_count == open_in_all(outlooks, at)
  }

  claim every at in 0..outlooks[0].counts.size {
    if serves_all(outlooks, at) {
      result is some(shared) and open_in_all(outlooks, at) <= shared.open_count
    }
  }

  // Every train opens the same doors anywhere within its slack.
  claim if result is some(shared) {
    at = shared.mark - first_mark
    every it in outlooks {
      keeps_the_same_doors(it.lanes, at - shared.slack, at + shared.slack)
    }
  }

  each_train = outlooks.filter(it => it.can_run).map(it => it.counts)
  suggest(try best_shared(each_train, outlooks.flat_map(it => it.lanes)))
}

spec fn serves_all(outlooks: [Outlook], at: Int) -> Bool {
  every it in outlooks {
    if it.can_run { it.counts[at] > 0 }
  }
}

spec fn open_in_all(outlooks: [Outlook], at: Int) -> Int {
  outlooks.sum(it => if it.can_run { it.counts[at] } else { 0 })
}

// Whether every train that can run has a door listed as open.
spec fn lets_everyone_off(plan: Plan, track: Track, direction: Direction) -> Bool {
  every it in plan.train_types {
    if track.clears(it.train) { listed_open(plan, track, it, direction) > 0 }
  }
}

// Say that the trains that can run all stop at one mark. At the one that's suggested, each has a
// door listed as open, and the lists open as many in all as it says. If each has a door open at any
// other mark, then there is a suggestion, and it opens no fewer.
pub proof fn shared_advice_matches_the_door_lists(
  plan: Plan,
  track: Track,
  direction: Direction,
  outlooks: [Outlook],
  mark: Mark,
) {
  require outlooks.size == plan.train_types.size
  require every i, it in plan.train_types {
    outlook_for(plan, track, it.train, direction) returns _
      and outlooks[i] == outlook_for(plan, track, it.train, direction)
  }

  require any it in plan.train_types { track.clears(it.train) }
  require every it in plan.train_types {
    if track.clears(it.train) { it.mark(track, direction) == mark }
  }

  claim if shared_suggestion(outlooks) returns found {
    listed = plan.train_types.sum(it => listed_open(plan, track, it, direction))
    is_served = lets_everyone_off(plan, track, direction)
    if found is some(shared) {
      first_mark <= shared.mark <= last_mark(track)
        and (if mark == shared.mark { is_served and listed == shared.open_count })
        and (if is_served { listed <= shared.open_count })
    } else {
      not is_served
    }
  }

  // Each train's outlook agrees with its own list, which opens nothing if it can't run.
  prove every i, it in plan.train_types {
    outlooks[i].can_run == track.clears(it.train)
      and outlooks[i].counts.size == last_mark(track) - first_mark + 1
      and listed_open(plan, track, it, direction)
        == if outlooks[i].can_run { outlooks[i].counts[mark - first_mark] } else { 0 }
  }

  promised = outlooks.map(it => if it.can_run { it.counts[mark - first_mark] } else { 0 })
  opened = plan.train_types.map(it => listed_open(plan, track, it, direction))
  prove promised == opened
  prove promised.sum() == open_in_all(outlooks, mark - first_mark)
  prove opened.sum() == plan.train_types.sum(it => listed_open(plan, track, it, direction))
}

// A fault shuts one door at every mark from `first` to `last`. Those may be beyond the last mark.
pub data Closure { door: Int, fault: Fault, first: Int, last: Int }

// A fault at some stop rules out all the marks within the tolerance of it, so closures may overlap.
pub fn find_closures(site: Site, whole: Survey, tolerance: Tolerance) -> List<Closure> {
  var closures = List<Closure>()
  for door in 0..whole.doors.size {
    var previous: Fault? = none
    for at, row in whole.rows {
      (stop, found) = (whole.first + at, site.fault(row[door]))
      if found is some(fault) {
        if found == previous {
          closures[closures.size - 1].last += 1
        } else {
          closures.push(Closure { door, fault, first: stop - tolerance, last: stop + tolerance })
        }
      }

      previous = found
    }
  }

  closures
}
