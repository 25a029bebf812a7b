import ./examples { barrier, circular_edge, plain_train, site_with, straight_edge, track_along }
import ./train { Direction }
import ./verdict { judge, open_doors }

fn runs(parts: [(Int, Int)]) -> List<Int> {
  parts.flat_map(((count, length)) => List.filled(length, count))
}

test "the best mark is in the middle of the longest run that opens the most doors" {
  best = best_plateau(runs([(4, 50), (6, 3), (5, 20), (6, 7), (2, 1), (6, 7)]), [])
  expect best == Plateau { first: 73, last: 79, count: 6 }
  expect (best.middle(), best.slack()) == (76, 3)
}

test "the runners-up aren't just the shoulders of the best" {
  counts = runs([(3, 40), (5, 10), (6, 5), (5, 10), (1, 60), (4, 9), (0, 5)])
  expect recommend(counts, []).map(it => (it.middle(), it.count)) == [(52, 6), (129, 4), (9, 3)]
}

test "nothing is recommended if no door can open" {
  expect recommend([0, 0, 0], []).is_empty() and recommend([], []).is_empty()
}

test "a shared mark may be neither train's own best" {
  expect best_shared([[6, 5, 0], [0, 3, 4]], []) == Plateau { first: 1, last: 1, count: 8 }
}

test "a shared mark leaves no train without a door" {
  expect best_shared([[6, 1, 0], [0, 1, 4]], []) == Plateau { first: 1, last: 1, count: 2 }
  expect best_shared([[6, 0], [0, 4]], []) is none
}

test "a train that just fits the platform has one run of marks" {
  // The doorways take up 1.3 m to 33.7 m behind the nose, so it can be from 33.7 m to 41.3 m.
  whole = Survey.of(track_along(straight_edge(40)), plain_train(2), :east, -5, 505)
  scores = score_marks(site_with(40, []), whole, 5)
  best = recommend(scores.counts, scores.lanes)[0]
  expect best == Plateau { first: 342, last: 408, count: 6 }
}

test "each mark's score is the length of the list that the driver would get" (
  barriers: [(u8, u8); 3],
  direction: Direction,
  tolerance: Tolerance,
) {
  (track, train) = (track_along(circular_edge(200.0)), plain_train(2))
  obstacles =
    barriers.map(((at, size)) => barrier(Int(at) * 400, Int(at) * 400 + Int(size) * 20 + 1))
  site = site_with(110, obstacles)
  around = Survey.of(track, train, direction, 500 - tolerance, 560 + tolerance)
  counts = score_marks(site, around, tolerance).counts
  for i in 0..=60 by 12 {
    expect counts[i] == open_doors(judge(track, site, train, direction, 500 + i, tolerance)).size
  }
}
