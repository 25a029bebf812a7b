// Where the chosen train type is described, a car at a time.
import icons { Icon }
import extra/sortable { Sortable }
import ../rules/plan { most_train_types }
import ../rules/train { Car, most_cars }
import ../rules/units { meters_text }
import ../state/document
import ../state/drag
import ../state/fleet
import ../state/focus
import ./car_row { CarRow }
import ./entry { LengthField, NameField }

pub view TrainsPanel() {
  <div class="trains-panel">
    <TypeDetails key={focus.chosen.id}/>
    <Cars key={focus.chosen.id}/>
  </div>
}

view TypeDetails() {
  live type_count = document.plan.train_types.size

  <section class="type-details">
    <NameField label="Train name" name={focus.chosen.name} on.enter={fleet.rename(value)}/>
    <label>
      "Car width"
      <LengthField
        label="Car width"
        length={focus.train.width}
        least={2000}
        most={3400}
        on.enter={fleet.set_width(value)}
      />
    </label>
    <p class="muted train-facts">
      "{focus.train.cars.size.with_noun("car", "cars")}, {meters_text(focus.train.length())} m long"
    </p>
    <button on.click={fleet.reverse()}>
      <Icon name={icons.arrow_left_right}/>"Reverse the train"
    </button>
    <button disabled={@type_count == most_train_types} on.click={fleet.add_type()}>
      <Icon name={icons.plus}/>"Add a train type"
    </button>
    <button class="ghost" disabled={@type_count == 1} on.click={fleet.remove_type()}>
      <Icon name={icons.trash_2}/>"Remove this type"
    </button>
  </section>
}

fn number_of(car: Car) -> Int {
  (focus.train.cars.find_where(it => it.id == car.id) else 0) + 1
}

view Cars() {
  <section>
    <header class="section-heading">
      <h2>"Cars, from the front"</h2>
      <button
        class="small"
        disabled={focus.train.cars.size == most_cars}
        on.click={fleet.add_car()}
      >
        "Add a car"
      </button>
    </header>
    <p class="muted">
      "All figures are in meters. Give the middle of each door from the front of its car, "
      "and add L or R if it's only on the driver's left or right. A red door is out of use."
    </p>
    <Sortable
      items={focus.train.cars}
      id={car => car.id}
      name={car => "car {number_of(car)}"}
      label="Cars"
      class="cars"
      by_handle_only
      on.move={drag.drop_in_list(
        () => fleet.change_cars(cars => value.apply(edit cars, car => car.id))
      )}
    >
      view row(car) { <CarRow car={car} number={number_of(car)}/> }
    </Sortable>
  </section>
}
