// One car's picture and its fields.
import icons { Icon }
import ../rules/car_sheet { CarSheet, Mistake }
import ../rules/train { Car }
import ../rules/units { to_meters }
import ../state/fleet
import ../state/focus

// Shortening a car may take changes to three fields. So what's typed is kept, with the mistake
// beside it, until it all fits together.
pub view CarRow(car: Car, number: Int) {
  var sheet = CarSheet(car)
  var mistake: Mistake? = none

  fn show(shown: Car) {
    @sheet = CarSheet(shown)
    @mistake = none
  }

  task follow_changes {
    restart on car

    show(car)
  }

  fn apply() {
    typed = @sheet.applied_to(car) catch found {
      @mistake = found
      return
    }

    fleet.replace_car(typed)
    show(typed)
  }

  <div class="car-row">
    <strong>"Car {number}"</strong>
    <Diagram car={car}/>
    <label>
      "Length"
      <input
        aria-label="Length of car {number}"
        inputmode="decimal"
        value={edit @sheet.length}
        on.change={apply()}
      />
    </label>
    <label>
      "Bogies apart"
      <input
        aria-label="Bogies apart in car {number}"
        inputmode="decimal"
        value={edit @sheet.wheelbase}
        on.change={apply()}
      />
    </label>
    <label>
      "Door width"
      <input
        aria-label="Door width of car {number}"
        inputmode="decimal"
        value={edit @sheet.door_width}
        on.change={apply()}
      />
    </label>
    <label class="doors">
      "Doors at"
      <input aria-label="Doors of car {number}" value={edit @sheet.doors} on.change={apply()}/>
    </label>
    <Buttons car={car} number={number} can_copy={@mistake is none}/>
    if @mistake is some(found) {
      <p class="mistake shuts" role="alert">
        <span>"{found.message} The plan still uses this car's earlier figures."</span>
        <button class="link" on.click={show(car)}>"Put them back"</button>
      </p>
    }
  </div>
}

view Buttons(car: Car, number: Int, can_copy: Bool) {
  live is_alone = focus.train.cars.size == 1

  <div class="buttons">
    <button
      class="ghost icon small"
      aria-label="Make every car like car {number}"
      data-tip="Make every car like this"
      disabled={@is_alone or not can_copy}
      on.click={fleet.copy_to_all(car)}
    >
      <Icon name={icons.copy_check}/>
    </button>
    <button
      class="ghost icon small"
      aria-label="Remove car {number}"
      disabled={@is_alone}
      on.click={fleet.remove_car(car.id)}
    >
      <Icon name={icons.x}/>
    </button>
  </div>
}

// The front is on the left, as in the list of doors, so the driver's right is at the top.
view Diagram(car: Car) {
  (length, width) = (to_meters(car.length), to_meters(car.door_width))

  <svg viewBox="-0.2 -0.2 26.4 4.4" aria-hidden="true">
    <rect class="body" width={length} height="4" rx="0.6"/>
    for side in [-1, 1] {
      <circle cx={(length + F64(side) * to_meters(car.wheelbase)) / 2.0} cy="2" r="0.4"/>
    }
    for index, door in car.doors key index {
      x = to_meters(door.at) - width / 2.0
      if door.sides != :left {
        <rect
          class="leaf"
          class.out-of-use={door.is_right_out_of_use}
          x={x}
          width={width}
          height="0.9"
        />
      }
      if door.sides != :right {
        <rect
          class="leaf"
          class.out-of-use={door.is_left_out_of_use}
          x={x}
          y="3.1"
          width={width}
          height="0.9"
        />
      }
    }
  </svg>
}
