// A car as it's typed in. Its figures depend on each other, so they're checked all together.
import ./train { Car, CarLength, Door, DoorWidth, Sides, most_doors }
import ./units { Millimeters, meters_text, read_meters }

// `doors` is a list such as "2.8, 8.5L, 14.2", in which L or R marks a door on one side only.
pub data CarSheet { length: Text, wheelbase: Text, door_width: Text, doors: Text }

pub table Mistake | message: Str {
  length          | "The length has to be from 6 to 26 m."
  wheelbase       | "The bogies have to be from half the car's length to its whole length apart."
  door_width      | "The doors have to be from 0.6 to 2.4 m wide."
  unreadable_door | "Give each door in meters from the front, as in 2.8, 8.5L, 14.2."
  decimal_comma   | "Use a point for decimals, and a space after each comma."
  too_many_doors  | "A car can have at most 8 doors."
  door_outside    | "A door sticks out past the end of the car."
  doors_overlap   | "Two doors overlap."
  door_out_of_use | "Put this car's doors back in use first."
}

table suffix(sides: Sides) -> Str {
  :both  => ""
  :left  => "L"
  :right => "R"
}

pub fn CarSheet.new(car: Car) -> CarSheet {
  CarSheet {
    length: meters_text(car.length),
    wheelbase: meters_text(car.wheelbase),
    door_width: meters_text(car.door_width),
    doors: car.doors.map(door => meters_text(door.at) + suffix(door.sides)).join(", "),
  }
}

// It has every door in use.
fn CarSheet.car(self, id: Int) -> Car {
  length = CarLength.of(read_meters(@length) else fail Mistake.length) else fail Mistake.length
  wheelbase = read_meters(@wheelbase) else fail Mistake.wheelbase
  if not train.wheelbase_fits(wheelbase, length) { fail Mistake.wheelbase }
  width = read_meters(@door_width) else fail Mistake.door_width
  door_width = DoorWidth.of(width) else fail Mistake.door_width

  doors = read_doors(@doors)
  if doors.size > most_doors { fail Mistake.too_many_doors }
  if not train.doors_fit(doors, door_width, length) { fail Mistake.door_outside }
  if not train.doors_are_apart(doors, door_width) { fail Mistake.doors_overlap }
  Car { id, length, wheelbase, door_width, doors }
}

// The car with these figures in place of its own. A door that's out of use is known by its distance
// from the front and its side, since its place in the list may have changed.
pub fn CarSheet.applied_to(self, car: Car) -> Car {
  claim if succeeds {
    every at: Millimeters {
      result.doors.any(it => it.at == at and it.is_left_out_of_use)
          == car.doors.any(it => it.at == at and it.is_left_out_of_use)
        and result.doors.any(it => it.at == at and it.is_right_out_of_use)
          == car.doors.any(it => it.at == at and it.is_right_out_of_use)
    }
  }

  // It takes the figures as they're typed, unless that would lose a door that's out of use.
  claim if @car(car.id) returns figures {
    if succeeds {
      result.is_built_like(figures)
    } else {
      any was in car.doors {
        (was.is_left_out_of_use and figures.doors.all(it => it.at != was.at or it.sides == :right))
          or (was.is_right_out_of_use
            and figures.doors.all(it => it.at != was.at or it.sides == :left))
      }
    }
  }

  typed = @car(car.id)
  (left, right) = (
    car.doors.filter(it => it.is_left_out_of_use).map(it => it.at),
    car.doors.filter(it => it.is_right_out_of_use).map(it => it.at),
  )

  is_kept = left.all(at => typed.doors.any(it => it.at == at and it.sides != :right))
    and right.all(at => typed.doors.any(it => it.at == at and it.sides != :left))
  if not is_kept { fail Mistake.door_out_of_use }

  doors = typed.doors.map(door => Door {
    ..door,
    is_left_out_of_use: door.sides != :right and left.has(door.at),
    is_right_out_of_use: door.sides != :left and right.has(door.at),
  })

  Car { ..typed, doors }
}

// They may be typed in any order.
fn read_doors(text: Str) -> List<Door> {
  if has_comma_between_digits(text) { fail Mistake.decimal_comma }

  var doors = List<Door>()
  for word in text.replace(",", " ").upper_ascii().words() {
    sides: Sides = if word.ends_with("L") {
      :left
    } else if word.ends_with("R") {
      :right
    } else {
      :both
    }

    at = read_meters(word.strip_suffix(suffix(sides)) else word) else fail Mistake.unreadable_door
    doors.push(Door { at, sides })
  }

  doors.sorted_by(door => door.at)
}

// There's no telling whether "2,5" is one door or two.
fn has_comma_between_digits(text: Str) -> Bool {
  for i in 1..text.size - 1 {
    if text[i] == ',' and text[i - 1].is_digit() and text[i + 1].is_digit() { return true }
  }

  false
}
