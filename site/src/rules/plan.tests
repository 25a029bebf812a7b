import ./edge { Point }
import ./examples { circular_edge, straight_edge }
import ./samples { Sample }

test "each sample can be saved and read back, and its trains clear the edge" {
  for sample in Sample.all {
    it = sample.plan()
    expect json.try_decode<Plan>(json.encode(it)) == it
    track = lay_track(it.edge, it.track_offset)
    expect it.train_types.all(each => track.closest_approach(each.train).gap > 0)
  }
}

test "a file with two obstacles that share an id isn't a plan" {
  text = json.encode(Sample.foundry.plan())
  expect json.try_decode<Plan>(text.replace(`"id":4,"kind"`, `"id":3,"kind"`)) is none
}

test "a file with a door out of use on a side where there's none isn't a plan" {
  text = json.encode(Sample.foundry.plan())
  door = `"sides":"left","is_left_out_of_use":false,"is_right_out_of_use":false`
  expect json.try_decode<Plan>(text.replace(door, `"sides":"left","is_left_out_of_use":true`))
    is not none
  expect json.try_decode<Plan>(text.replace(door, `"sides":"left","is_right_out_of_use":true`))
    is none
}

test "a saved plan still opens if its names have nothing visible in them" {
  var it = Plan { ..Sample.foundry.plan(), name: "\u{200b}" }
  for edit each in it.train_types { each.name = "\u{200b}" }
  expect json.try_decode<Plan>(json.encode(it)) == it
}

fn reads_with_exits(ids: [Int]) -> Bool {
  exits = ids.map(id => `{"id":` + "{id}" + `,"from":0,"to":3000}`).join(",")
  text = json.encode(Sample.blank.plan()).replace(`"exits":[]`, `"exits":[` + exits + "]")
  json.try_decode<Plan>(text) is not none
}

test "a file with more than ten exits, or two that share a number, isn't a plan" {
  expect reads_with_exits(List.filled_by(10, i => i + 1))
  expect not reads_with_exits(List.filled_by(11, i => i + 1)) and not reads_with_exits([1, 1])
}

test "a mark stays on a platform that's been shortened, and comes back if it grows" {
  eight_car = Sample.foundry.plan().train_types[0]
  expect eight_car.mark(lay_track(straight_edge(60), 1550), :east) == 650
  expect eight_car.mark(lay_track(straight_edge(150), 1550), :east) == 1450
}

test "a platform ends where its edge does, measured round the bend" {
  // The bend is 110.5 m long, though its ends are only 108 m apart.
  var edge = circular_edge(150.0)
  edge = Edge.through(edge.points[..11] + [Point { x: 54_242, y: -10_151 }])
  it = Plan { ..Sample.blank.plan(), edge }
  expect it.site_for(lay_track(edge, 1550), it.train_types[0].train).length is 110_495..=110_505
}
