import ./samples { Sample }

const sheet = CarSheet { length: "16", wheelbase: "11", door_width: "1.4", doors: "3, 8, 13" }

test "doors are read in any order, with or without commas" {
  expect CarSheet { ..sheet, doors: " 13r,3 8.25L, " }.car(1).doors
    == [Door { at: 3000 }, Door { at: 8250, sides: :left }, Door { at: 13_000, sides: :right }]
  expect CarSheet { ..sheet, doors: "" }.car(1).doors.is_empty()
}

table Separator   | written: Str {
  space           | " "
  comma           | ","
  comma_and_space | ", "
  space_and_comma | " ,"
}

data TypedDoor { at: u16, sides: Sides, has_decimal_comma: Bool, then: Separator }

test "a list is read as just the doors that were meant, or refused if it could mean others" (
  typed: List<TypedDoor>,
) {
  var text = "", is_ambiguous = false
  for i, it in typed {
    figure = meters_text(it.at).replace(".", if it.has_decimal_comma { "," } else { "." })
    text.add(figure + suffix(it.sides) + it.then.written)

    // "2,5" could be two doors, and "2,9" could be one.
    if it.has_decimal_comma and it.at % 1000 != 0 { is_ambiguous = true }
    if it.sides == :both and it.then == :comma and i + 1 < typed.size { is_ambiguous = true }
  }

  if is_ambiguous {
    expect read_doors(text) fails Mistake.decimal_comma
  } else {
    meant = typed.map(it => Door { at: it.at, sides: it.sides })
    expect read_doors(text) == meant.sorted_by(door => door.at)
  }
}

test "each mistake is named" {
  expect CarSheet { ..sheet, length: "" }.car(1) fails Mistake.length
  expect CarSheet { ..sheet, length: "26.001" }.car(1) fails Mistake.length
  expect CarSheet { ..sheet, wheelbase: "7.9" }.car(1) fails Mistake.wheelbase
  expect CarSheet { ..sheet, door_width: "0.5" }.car(1) fails Mistake.door_width
  expect CarSheet { ..sheet, doors: "3, L" }.car(1) fails Mistake.unreadable_door
  expect CarSheet { ..sheet, doors: "1 2 3 4 5 6 7 8 9" }.car(1) fails Mistake.too_many_doors
  expect CarSheet { ..sheet, doors: "15.5" }.car(1) fails Mistake.door_outside
  expect CarSheet { ..sheet, doors: "3, 4L" }.car(1) fails Mistake.doors_overlap
}

test "a car reads back as it was written, either way round" {
  for car in Sample.foundry.plan().train_types[2].train.cars {
    expect CarSheet(car).car(car.id) == car
    expect CarSheet(car.reversed()).car(car.id) == car.reversed()
  }
}

// Its door at 8 m is out of use on the left, and its door at 13 m on the right.
const broken = Car {
  id: 1,
  length: 16_000,
  wheelbase: 11_000,
  door_width: 1400,
  doors: [
    Door { at: 3000 },
    Door { at: 8000, is_left_out_of_use: true },
    Door { at: 13_000, is_right_out_of_use: true },
  ],
}

test "a door stays out of use when its car's other figures are retyped" {
  expect CarSheet(broken).applied_to(broken) == broken
  expect CarSheet { ..sheet, length: "20", wheelbase: "12", door_width: "1" }.applied_to(broken)
    == Car { ..broken, length: 20_000, wheelbase: 12_000, door_width: 1000 }
}

test "a door stays out of use when the one across from it is split off, joined or taken away" {
  split = CarSheet { ..sheet, doors: "3, 8R, 8L, 13L, 13R" }.applied_to(broken)
  expect split.doors[1..] == [
    Door { at: 8000, sides: :right },
    Door { at: 8000, sides: :left, is_left_out_of_use: true },
    Door { at: 13_000, sides: :left },
    Door { at: 13_000, sides: :right, is_right_out_of_use: true },
  ]

  expect sheet.applied_to(split) == broken
  expect CarSheet { ..sheet, doors: "8L, 13R" }.applied_to(broken).doors
    == [split.doors[2], split.doors[4]]
}

test "a door that's out of use can't be moved, dropped or put on the other side" {
  doors = each("3, 8.001, 13", "3, 8R, 13", "3, 8, 13L", "3, 8", "")
  expect CarSheet { ..sheet, doors }.applied_to(broken) fails Mistake.door_out_of_use
}

test "whatever is typed gives a car or a mistake" (doors: Text, length: Text) {
  _ = CarSheet { ..sheet, doors }.car(1) catch _ {}
  _ = CarSheet { ..sheet, length }.car(1) catch _ {}
}
