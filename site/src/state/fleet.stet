// Changes to the train types. Apart from adding one, they're all made to the chosen type.
import widgets/toasts
import ../rules/plan { Name, TrainType, nearest_mark, unused_id }
import ../rules/train { Car, CarWidth, DoorId, Train }
import ./document
import ./drag
import ./focus

fn change_type(make_change: fn(edit TrainType)) {
  index = focus.index
  document.change(plan => make_change(edit plan.train_types[index]))
}

pub fn change_cars(make_change: fn(edit List<Car>)) {
  var cars = focus.train.cars
  make_change(edit cars)
  change_type(it => it.train = Train { width: it.train.width, cars })
}

pub fn rename(name: Name) {
  if document.settled.is_name_taken(name, except: focus.index) {
    return toasts.show("Another train type has that name.", kind: :warning)
  }

  change_type(it => it.name = name)
}

// Shows the train at another mark in the chosen direction, until the draft is kept or dropped.
pub fn draft_mark(stop: Int) {
  (index, direction, next) = (focus.index, focus.direction, nearest_mark(focus.track, stop))
  drag.draft(plan => plan.train_types[index].set_mark(direction, next))
}

// Like a drag, it does nothing during a pinch.
pub fn set_mark(stop: Int) {
  draft_mark(stop)
  document.keep_draft()
}

pub fn set_width(width: CarWidth) { change_type(it => it.train.width = width) }

pub fn reverse() { change_type(it => it.train = it.train.reversed()) }

// It's for the side that faces the platform in the chosen direction.
pub fn set_out_of_use(id: DoorId, is_out: Bool) {
  direction = focus.direction
  change_type(it => it.train.set_out_of_use(id, direction, is_out))
}

pub fn replace_car(car: Car) {
  change_cars(
    cars => for edit it in cars {
      if it.id == car.id { it = car }
    }
  )
}

// A copy would spread one car's broken door to the rest, or put another car's back in use.
pub fn copy_to_all(car: Car) {
  if focus.train.cars.any(it => it.has_door_out_of_use()) {
    return toasts.show("Put this train's doors back in use first.", kind: :warning)
  }

  change_cars(cars => for edit it in cars { it = Car { ..car, id: it.id } })
}

// The new car is like the last, but has every door in use.
pub fn add_car() {
  change_cars(cars => cars.push(Car {
    ..cars[cars.size - 1].with_every_door_in_use(),
    id: unused_id(cars.map(it => it.id)),
  }))
}

pub fn remove_car(id: Int) { change_cars(cars => cars.retain(it => it.id != id)) }

// The new type starts as a copy of the chosen one, since a line's trains tend to be alike.
pub fn add_type() {
  id = unused_id(document.settled.train_types.map(it => it.id))
  var number = id
  while document.settled.is_name_taken("Train {number}") { number += 1 }
  added = TrainType { ..focus.chosen, id, name: "Train {number}" }
  document.change(plan => plan.train_types.push(added))
  focus.choose_train(id)
}

pub fn remove_type() {
  id = focus.chosen.id
  document.change(plan => plan.train_types.retain(it => it.id != id))
}
