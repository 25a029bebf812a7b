import ./examples { barrier }
import ./samples { Sample }

fn extent(it: Obstacle) -> (Int, Int, Int) { (it.from, it.to, it.setback) }

test "a new obstacle is kept on the platform" {
  expect extent(new_pillar(1, Place { along: 20.03, across: 2.45 }, 60_000))
    == (19_550, 20_450, 2000)
  expect extent(new_pillar(1, Place { along: 60.0, across: 0.1 }, 60_000)) == (59_100, 60_000, 0)
  expect extent(new_barrier(1, 12.0, -40.0, 60_000)) == (0, 12_000, 0)
  expect extent(new_barrier(1, 70.0, 70.0, 60_000)) == (59_800, 60_000, 0)
}

test "a new exit is 3 m long, even at an end of the platform" {
  expect [-1.0, 20.05, 59.0].map(along => new_exit(1, along, 60_000)).map(it => (it.from, it.to))
    == [(0, 3000), (18_600, 21_600), (57_000, 60_000)]
}

test "a barrier's side stops short of its other side" {
  it = barrier(10_000, 14_000)
  expect extent(dragged(it, :west_side, 9000, 700, 60_000)) == (13_800, 14_000, 0)
  expect extent(dragged(it, :east_side, 2000, 700, 60_000)) == (10_000, 16_000, 0)
  expect extent(dragged(it, :whole, -11_000, 700, 60_000)) == (0, 4000, 700)
}

test "an obstacle and an exit with one number are changed apart, and the rest keep their order" {
  // Foundry Street has Barrier 1 and Exit 1.
  (before, id) = (Sample.foundry.plan(), each(FeatureId.obstacle(1), FeatureId.exit(1)))
  var plan = Sample.foundry.plan(), expected = Sample.foundry.plan()
  moved = (find(before, id) else panic("it's there")).moved_to(Stretch { from: 0, to: 500 })
  update(edit plan, moved)
  if id == :exit(1) {
    expected.exits[0] = Exit { id: 1, from: 0, to: 500 }
  } else {
    expected.obstacles[0] = Obstacle { ..before.obstacles[0], from: 0, to: 500 }
  }

  expect plan == expected

  // One that's gone isn't brought back by a late change.
  remove(edit plan, id)
  update(edit plan, moved)
  _ = if id == :exit(1) { expected.exits.remove(0).id } else { expected.obstacles.remove(0).id }
  expect plan == expected
}
