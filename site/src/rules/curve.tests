import ./examples { circular_edge, straight_edge }

test "a straight edge is a plain ruler, even past its ends" {
  curve = Curve(straight_edge(100))
  expect curve.length.is_near(100.0, 1e-9)
  for along in [-300.0, 0.0, 41.3, 500.0] {
    expect (curve.point(along, across: 2.0) - Vector { x: along, y: -2.0 }).length() < 1e-9
  }
}

test "a bend is measured along its arc, and not by its chord" {
  curve = Curve(circular_edge(150.0))
  expect curve.length.is_near(110.0, 0.002)
  expect curve.point(55.0).length() < 0.002

  center = Vector { y: -150.0 }
  for along in 0..=110 {
    // The spline's two end pieces are parabolas, which stray 2 mm from this circle.
    allowed = if 10 <= along <= 100 { 0.001 } else { 0.0025 }
    expect (curve.point(F64(along), across: -1.5) - center).length().is_near(151.5, allowed)
  }
}

test "a point is found again at the place that gave it" (meters: u8, decimeters_across: i8) {
  curve = Curve(circular_edge(-90.0))
  (along, across) = (F64(meters) - 60.0, F64(decimeters_across) / 10.0)
  place = curve.locate(curve.point(along, across), 55.0)
  expect place.along.is_near(along, 0.003) and place.across.is_near(across, 0.0005)
}
