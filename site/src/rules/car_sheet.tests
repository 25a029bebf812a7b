import ./samples { Sample }

const sheet = CarSheet { length: "16", wheelbase: "11", door_width: "1.4", doors: "3, 8, 13" }

test "doors are read in any order, with or without commas" {
  expect CarSheet { ..sheet, doors: " 13r 3,8.25L, " }.car(1).doors
    == [Door { at: 3000 }, Door { at: 8250, sides: :left }, Door { at: 13_000, sides: :right }]
  expect CarSheet { ..sheet, doors: "" }.car(1).doors.is_empty()
}

test "each mistake is named" {
  expect CarSheet { ..sheet, length: "" }.car(1) fails Mistake.length
  expect CarSheet { ..sheet, length: "26.001" }.car(1) fails Mistake.length
  expect CarSheet { ..sheet, wheelbase: "7.9" }.car(1) fails Mistake.wheelbase
  expect CarSheet { ..sheet, door_width: "0.5" }.car(1) fails Mistake.door_width
  expect CarSheet { ..sheet, doors: "3, L" }.car(1) fails Mistake.unreadable_door
  expect CarSheet { ..sheet, doors: "1 2 3 4 5 6 7 8 9" }.car(1) fails Mistake.too_many_doors
  expect CarSheet { ..sheet, doors: "15.5" }.car(1) fails Mistake.door_outside
  expect CarSheet { ..sheet, doors: "3, 4L" }.car(1) fails Mistake.doors_overlap
}

test "a car reads back as it was written, either way round" {
  for car in Sample.foundry.plan().train_types[2].train.cars {
    expect CarSheet(car).car(car.id) == car
    expect CarSheet(car.reversed()).car(car.id) == car.reversed()
  }
}

test "whatever is typed gives a car or a mistake" (doors: Text, length: Text) {
  _ = CarSheet { ..sheet, doors }.car(1) catch _ {}
  _ = CarSheet { ..sheet, length }.car(1) catch _ {}
}
