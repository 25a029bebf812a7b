import ./edge { Point }

test "a stroke becomes an edge, whichever way it's drawn" {
  stroke = List.filled_by(71, i => Vector { x: F64(70 - i), y: F64((35 - i).abs()) / 10.0 })
  expect sketched_edge(stroke).points
    == [Point { x: 0, y: 3500 }, Point { x: 35_000, y: 0 }, Point { x: 70_000, y: 3500 }]
  expect sketched_edge(stroke[..20]) fails Flaw.too_short
}

test "a zigzag is smoothed, and a hairpin is refused" {
  zigzag = List.filled_by(5, i => Vector { x: F64(i * 35), y: F64(i % 2 * 9) })
  expect sketched_edge(zigzag).points.size == 4
  expect sketched_edge([
    Vector {},
    Vector { x: 20.0, y: 15.0 },
    Vector { x: 40.0 },
  ]) fails Flaw.too_tight
}
