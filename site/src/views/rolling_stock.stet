// The train as it's drawn on the plan, in meters.
import ../rules/clearance { Limits }
import ../rules/curve { Curve }
import ../rules/seating { Seat, door_offset }
import ../rules/train { Car, Direction, Train }
import ../rules/units { to_meters }
import ../rules/verdict { Verdict }
import ./shapes { band, placement }

// The drawn body stops short of the couplers.
const coupler = 0.2

pub view CarBody(train: Train, index: Size, seat: Seat, direction: Direction) {
  car = train.cars.get(index) else return
  (half_length, half_width) = (to_meters(car.length) / 2.0, to_meters(train.width) / 2.0)

  <g class="car" transform={placement(seat.center, seat.eastward)}>
    <g transform="scale({direction.sign} 1)">
      <path class="coupler" d="M {-half_length} 0 H {half_length}"/>
      <path class="body" d={outline(half_length - coupler, half_width, is_leading: index == 0)}/>
      if index == 0 {
        <path class="windshield" d="M {half_length - 1.3} -0.9 q 1 0.9 0 1.8 z"/>
      }
    </g>
    for side in [-1, 1] {
      <circle class="bogie" cx={F64(side) * to_meters(car.wheelbase) / 2.0} r="0.22"/>
    }
    <text class="car-number" y="0.75">"{index + 1}"</text>
  </g>
}

// The front is to the right, and the leading car has a rounder one.
fn outline(half_length: F64, half_width: F64, is_leading: Bool = false) -> Text {
  (back, front) = (0.25, if is_leading { 1.1 } else { 0.25 })
  (x, y) = (half_length, half_width)
  "M {back - x} {-y} H {x - front} Q {x} {-y} {x} {front - y} V {y - front} Q {x} {y} {x - front} {y}"
    + " H {back - x} Q {-x} {y} {-x} {y - back} V {back - y} Q {-x} {-y} {back - x} {-y} Z"
}

// The origin is at the middle of the door's sill, with y pointing into the car.
pub fn at_sill(train: Train, verdict: Verdict, seat: Seat, direction: Direction) -> Text {
  car = train.cars[verdict.id.car]
  east = door_offset(car, car.doors[verdict.id.door], direction)
  placement(seat.point(east, out: to_meters(train.width) / 2.0), seat.eastward)
}

pub view Doorway(car: Car) {
  width = to_meters(car.door_width)

  <rect class="doorway" x={-width / 2.0} width={width} height="0.55"/>
}

// The floor that a door needs, wherever in the tolerance the train stops.
pub view Landing(curve: Curve, limits: Limits, verdict: Verdict) {
  from = to_meters(verdict.swept.from - limits.side_room)
  to = to_meters(verdict.swept.to + limits.side_room)

  <path
    class="landing"
    class.shut={not verdict.is_open()}
    d={band(curve, from, to, 0.0, to_meters(limits.depth))}
  />
}

pub view DoorTag(train: Train, label: Str, gap: Int?) {
  <g class="tag" transform="translate(0 {to_meters(train.width) + 0.8})">
    <rect x="-1.7" width="3.4" height="1.9" rx="0.45"/>
    <text class="name" y="1.38">{label}</text>
    <text class="gap" y="3.3">
      if gap is some(width) { "{width}" } else { "–" }
    </text>
  </g>
}
