import ./examples { barrier, half_in }
import ./notice { total_open }

test "the best marks open more doors in both directions" {
  // Every door opens from 34.4 m to 64.4 m eastbound, and from -0.4 m to 25.6 m
  // westbound.
  improved = with_best_marks(half_in())
  expect (improved.train_types[0].east_mark, improved.train_types[0].west_mark) == (494, 126)
  expect (total_open(half_in()), total_open(improved)) == (4, 9)
}

test "a train keeps its marks if no door could open at any" {
  closed = Plan { ..half_in(), obstacles: [barrier(0, 60_000)] }
  expect with_best_marks(closed) == closed
}
