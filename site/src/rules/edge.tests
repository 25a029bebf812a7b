import ./examples { circular_edge, straight_edge }

fn draw(meters: [(Int, Int)]) -> Edge {
  Edge.through(meters.map(((x, y)) => Point { x: x * 1000, y: y * 1000 }))
}

test "an edge that no train could follow is refused, with the reason" {
  expect draw([(0, 0)]) fails Flaw.too_few
  expect draw(List.filled_by(13, i => (i * 10, 0))) fails Flaw.too_many
  expect draw([(0, 0), (7, 0), (90, 0)]) fails Flaw.crowded
  expect draw([(90, 0), (0, 0)]) fails Flaw.crowded
  expect draw([(0, 0), (29, 0)]) fails Flaw.too_short
  expect draw([(0, 0), (251, 0)]) fails Flaw.too_long
  expect draw([(0, 0), (50, 51)]) fails Flaw.too_steep
  expect draw([(0, 0), (30, 8), (60, 0)]) fails Flaw.too_tight
}

test "the tightest radius is reported, unless the edge is straight" {
  // A parabola that rises 7 m over 30 m has a radius of 30² / (2 × 7) at its tip.
  expect draw([(0, 0), (30, 7), (60, 0)]).tightest_radius() == 64
  expect straight_edge(100).tightest_radius() is none
  expect circular_edge(200.0).tightest_radius() is some(198..=200)
}

test "a flawed edge can't be read from a file" {
  expect json.try_decode<Edge>(`{"points":[{"x":0,"y":0},{"x":90000,"y":0}]}`) is not none
  expect json.try_decode<Edge>(`{"points":[{"x":0,"y":0},{"x":0,"y":0}]}`) is none
}
