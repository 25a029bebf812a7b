// One door from close by, where the gap is large enough to see. It's drawn to scale.
import ../rules/seating { Seat, door_offset }
import ../rules/steps { stop_meters }
import ../rules/units { to_meters }
import ../rules/verdict { Verdict }
import ../state/document
import ../state/focus
import ./rolling_stock { CarBody, Doorway, Landing, at_sill }
import ./scenery { ObstacleShape, Platform }
import ./shapes { coordinates }
import ./wording { reason }

pub view CloseUp(verdict: Verdict) {
  live seats = seats_at(focus.mark)
  live tolerance = document.plan.tolerance

  seat = @seats.get(verdict.id.car) else return
  car = focus.train.cars[verdict.id.car]

  <figure class="close-up dark">
    <svg
      class="drawing"
      viewBox="-330 -270 660 400"
      role="img"
      aria-label="Door {focus.label(verdict.id)} from above"
    >
      <g transform="scale(100) {centered_on(verdict, seat)}">
        <Platform curve={focus.track.curve}/>
        for obstacle in document.plan.obstacles {
          <ObstacleShape curve={focus.track.curve} obstacle={obstacle}/>
        }
        <Landing curve={focus.track.curve} limits={focus.site.limits} verdict={verdict}/>
        for index, each in @seats key index {
          <CarBody train={focus.train} index={index} seat={each} direction={focus.direction}/>
        }
        for way in [-1, 1] {
          drift = way * @tolerance
          <g
            class="drifted"
            transform={at_sill(
              focus.train,
              verdict,
              seats_at(focus.mark + drift)[verdict.id.car],
              focus.direction,
            )}
          >
            <Doorway car={car}/>
          </g>
        }
        <g
          class="door"
          class.shut={not verdict.is_open()}
          transform={at_sill(focus.train, verdict, seat, focus.direction)}
        >
          <Doorway car={car}/>
        </g>
      </g>
      <text class="door-name" y="38">{focus.label(verdict.id)}</text>
      if focus.site.gap(verdict.at_mark) is some(gap) { <Dimension gap={gap}/> }
    </svg>
    <figcaption>
      <strong class={if verdict.is_open() { "opens" } else { "shuts" }}>
        if verdict.is_open() {
          "Door {focus.label(verdict.id)} may open."
        } else {
          "Keep door {focus.label(verdict.id)} shut: {reason(verdict, focus.direction).lower_ascii()}."
        }
      </strong>
      " The dashes show where it could be within the tolerance, and the tint is the floor that it needs."
    </figcaption>
  </figure>
}

fn seats_at(stop: Int) -> List<Seat> {
  focus.track.seat_train(focus.train, focus.direction, stop_meters(stop))
}

// Moves the world so that the door's sill is level, with its middle at the origin.
fn centered_on(verdict: Verdict, seat: Seat) -> Text {
  car = focus.train.cars[verdict.id.car]
  east = door_offset(car, car.doors[verdict.id.door], focus.direction)
  sill = seat.point(east, out: to_meters(focus.train.width) / 2.0)
  "rotate({(-seat.eastward.degrees()).to_fixed(4)}) translate({coordinates(sill * -1.0)})"
}

// The close-up's own units are centimeters.
view Dimension(gap: Int) {
  top = -F64(gap) / 10.0

  <g class="dimension">
    <path d="M -8 0 h 16 M 0 0 V -62 M -8 {top} h 16"/>
    <rect x="-78" y="-98" width="156" height="36" rx="8"/>
    <text y="-72">"{gap} mm gap"</text>
  </g>
}
