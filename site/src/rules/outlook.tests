import random
import ./generated { any_plan, any_plan_with_exits, with_doors_out_of_use }
import ./plan { lay_track }
import ./samples { Sample }
import ./verdict { judge, open_doors }

test "every suggestion opens as many doors as it says, right across its slack" {
  for sample in Sample.all {
    it = sample.plan()
    track = lay_track(it.edge, it.track_offset)
    for direction in Direction.all {
      train = it.train_types[0].train
      site = it.site_for(track, train)
      outlook = Outlook(site, survey_platform(track, train, direction, it.tolerance), it.tolerance)
      expect not outlook.suggestions.is_empty()
      for Suggestion { mark, open_count, slack } in outlook.suggestions {
        for tried in [mark - slack, mark, mark + slack] {
          expect open_doors(judge(track, site, train, direction, tried, it.tolerance)).size
            == open_count
        }
      }
    }
  }
}

test "a door is in a closure at just the marks where it's shut" {
  it = Sample.foundry.plan()
  track = lay_track(it.edge, it.track_offset)
  train = it.train_types[2].train
  site = it.site_for(track, train)
  closures = find_closures(site, survey_platform(track, train, :west, 5), 5)
  for mark in first_mark..=last_mark(track) by 3 {
    for door, verdict in judge(track, site, train, :west, mark, 5) {
      faults = closures.filter(c => c.door == door and c.first <= mark <= c.last).map(c => c.fault)
      expect if verdict.trouble is some(trouble) {
        faults.has(trouble.fault)
      } else {
        faults.is_empty()
      }
    }
  }
}

test "on any plan, the chart's closures and counts agree with the door lists" (
  seed: u32,
  direction: Direction,
  is_struck: Bool,
  has_exits: Bool,
  has_doors_out_of_use: Bool,
) {
  set_time_limit(120s)
  var rng = random.new(seed)
  it = if has_exits { any_plan_with_exits(edit rng) } else { any_plan(edit rng) }
  track = lay_track(it.edge, it.track_offset)
  var train = it.train_types[0].train
  if has_doors_out_of_use { train = with_doors_out_of_use(edit rng, train) }
  site = it.site_for(track, train).with_strike(is_struck)
  whole = survey_platform(track, train, direction, it.tolerance)
  (outlook, closures) =
    (Outlook(site, whole, it.tolerance), find_closures(site, whole, it.tolerance))
  expect outlook.door_count == train.platform_doors(direction).size

  for mark in first_mark..=last_mark(track) by 17 {
    verdicts = judge(track, site, train, direction, mark, it.tolerance)
    expect outlook.counts[mark - first_mark] == open_doors(verdicts).size
    for door, verdict in verdicts {
      faults = closures.filter(c => c.door == door and c.first <= mark <= c.last).map(c => c.fault)
      expect faults.is_empty() == verdict.is_open()
      if verdict.trouble is some(trouble) { expect faults.has(trouble.fault) }
    }
  }
}

const few_marks = 12

// Each door changes at about one mark in four, so that runs and ties are common.
fn any_outlook(edit rng: random.Rng, can_run: Bool) -> Outlook {
  var lanes = List<Lane>()
  for _ in 0..rng.between(1, 3) {
    var lane = List<Bool>(), is_open = rng.below(2) == 0
    for _ in 0..few_marks {
      if rng.below(4) == 0 { is_open = not is_open }
      lane.push(can_run and is_open)
    }

    lanes.push(lane)
  }

  counts = List.filled_by(few_marks, at => Int(lanes.count(lane => lane[at])))
  Outlook { can_run, door_count: lanes.size, counts, lanes, suggestions: [] }
}

// Tries every run of marks in which each train opens the same doors, and at least one. It takes the
// middle of the one with the most doors, and then of the longest, and then of the first.
fn slow_shared_mark(trains: [Outlook]) -> (Int, Int)? {
  doors_at = List.filled_by(few_marks, at => trains.map(it => it.lanes.map(lane => lane[at])))
  var runs = List<(Int, Int, Int)>()
  for first in 0..few_marks {
    if doors_at[first].any(doors => not doors.has(true)) { continue }
    total = doors_at[first].sum(doors => Int(doors.count(is_open => is_open)))
    for last in first..few_marks {
      if doors_at[last] != doors_at[first] { break }
      runs.push((total, last - first, -first))
    }
  }

  (most, length, westward) = try runs.max()
  (first_mark - westward + length / 2, most)
}

test "the mark for all trains is the one that trying every run finds" (seed: u32) {
  var rng = random.new(seed), outlooks = List<Outlook>()
  for _ in 0..rng.between(2, 3) { outlooks.push(any_outlook(edit rng, true)) }
  expected = slow_shared_mark(outlooks)
  if rng.below(2) == 0 { outlooks.insert(rng.below(3), any_outlook(edit rng, false)) }
  expect shared_suggestion(outlooks).map(it => (Int(it.mark), it.open_count)) == expected
}
