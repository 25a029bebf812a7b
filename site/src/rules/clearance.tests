import ./examples { barrier, site_with }

const door = Reading { from: 10_000, to: 11_400, narrowest: 150, widest: 150 }

fn fault_beside(obstacle: Obstacle) -> Fault? { site_with(100, [obstacle]).fault(door) }

test "an obstacle has to leave the side room, to the millimeter" {
  expect fault_beside(barrier(11_700, 20_000)) is none
  expect fault_beside(barrier(11_699, 20_000)) == :barrier
  expect fault_beside(barrier(0, 9700)) is none
  expect fault_beside(barrier(0, 9701)) == :barrier
  expect fault_beside(Obstacle { ..barrier(10_500, 10_501), kind: :pillar }) == :pillar
}

test "an obstacle that stands far enough back is harmless" {
  expect fault_beside(barrier(0, 50_000, setback: 1500)) is none
  expect fault_beside(barrier(0, 50_000, setback: 1499)) == :barrier
}

test "the whole doorway has to be on the platform, with a gap that can be crossed" {
  site = site_with(100, [])
  expect site.fault(Reading { ..door, from: 0, to: 1400, widest: 200 }) is none
  expect site.fault(Reading { ..door, from: -1, to: 1399 }) == :off_platform
  expect site.fault(Reading { ..door, from: 98_601, to: 100_001 }) == :off_platform
  expect site.fault(Reading { ..door, widest: 201 }) == :wide_gap
  expect site.fault(Reading { ..door, narrowest: 0 }) == :touching
}

test "being out of use comes ahead of every other fault, and hides no gap" {
  (site, locked) = (site_with(100, [barrier(0, 20_000)]), Reading { ..door, is_out_of_use: true })
  beyond = Reading { ..locked, from: -1, to: 1399 }
  expect site_with(100, []).fault(locked) == :out_of_use
  expect site.with_strike(true).fault(locked) == :out_of_use and site.gap(locked) == 150
  expect site.fault(beyond) == :out_of_use and site.gap(beyond) is none
}
