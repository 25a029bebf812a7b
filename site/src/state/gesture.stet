// What a press on the drawing does, from when the pointer goes down until it's let go. drag.stet
// may call it off before then.
import ../rules/curve { Place }
import ../rules/edge { snapped_point }
import ../rules/features { FeatureId, FeatureKind, Part }
import ../rules/framing { platform_depth }
import ../rules/points { Refusal }
import ../rules/steps { step }
import ../rules/train { DoorId }
import ../rules/units { snap }
import ../rules/vector { Vector }
import ./document
import ./drag
import ./fleet
import ./focus
import ./layout
import ./platform
import ./tools

pub type Grip =
  | train
  | door(DoorId)
  | feature(id: FeatureId, part: Part)
  | point(index: Size)
  | new_feature(FeatureKind)
  | sketch

data Press { pointer: Int, grip: Grip, start: Vector, on_screen: Vector, has_moved: Bool = false }

// A press that strays fewer pixels than this is a click.
const click_slop = 3.0

var press: Press? = none
var grabbed: Grip? = none
pub var stroke = List<Vector>()

// Why the point that's being dragged has stopped following.
pub var refusal: Refusal? = none

task forget_ended_press {
  run while not drag.is_in_drawing

  @press = none
  @stroke = []
  @refusal = none
}

// A piece of the drawing reports the press first, and then the drawing calls `begin`.
pub fn grab(grip: Grip) {
  if @grabbed is none { @grabbed = grip }
}

// Returns false if the press isn't for the plan, and can pan or zoom the picture instead.
pub fn begin(event: PointerEvent, at: Vector) -> Bool {
  piece = @grabbed.take()
  if not drag.is_allowed {
    tools.select(:nothing)
    return false
  }

  if drag.is_in_drawing { return true }
  if event.button != 0 { return false }

  grip = piece else grip_on_ground(at) else {
    tools.select(:nothing)
    return false
  }

  drag.begin_in_drawing()
  @press = Press { pointer: event.id, grip, start: at, on_screen: screen_point(event) }
  tools.select(match grip {
    :feature(id, _) => :feature(id)
    :new_feature(kind) => :feature(platform.new_feature(kind, place_of(at)).id())
    :point(index) => :point(index)
    else => :nothing
  })

  match grip {
    :new_feature(:pillar) => draft_clicked_feature(:pillar, at)
    :sketch => @stroke = [at]
    else => {}
  }

  true
}

fn grip_on_ground(at: Vector) -> Grip? {
  kind: FeatureKind = match tools.tool {
    :move => return none
    :edge => return :sketch
    :pillar => :pillar
    :barrier => :barrier
    :exit => :exit
  }

  place = place_of(at)
  is_on_floor = -2.0 <= place.along <= focus.track.curve.length + 2.0
    and -1.0 <= place.across <= platform_depth + 1.0
  if is_on_floor and platform.check_room_for(kind) { :new_feature(kind) } else { none }
}

pub fn follow(event: PointerEvent, at: Vector) {
  held = @press else return
  if event.id != held.pointer { return }
  if not held.has_moved and (screen_point(event) - held.on_screen).length() < click_slop { return }

  @press = Press { ..held, has_moved: true }
  (from, to) = (place_of(held.start), place_of(at))
  match held.grip {
    :train | :door(_) => draft_train(to.along - from.along)
    :feature(id, part) => platform.draft_dragged_feature(id, part, from, to)
    :point(index) => draft_point(index, at - held.start)
    :new_feature(kind) => platform.draft_drawn_feature(kind, from, to)
    :sketch => @stroke.push(at)
  }
}

pub fn finish(event: PointerEvent) {
  held = @press else return
  if event.id != held.pointer { return }

  conclude(held)
  drag.finish_in_drawing()
}

// Most grips have done their work by the time that they're let go. These are the rest.
fn conclude(held: Press) {
  match held.grip {
    :sketch if held.has_moved => platform.sketch_edge(@stroke)
    _ if held.has_moved => {}
    :sketch => platform.add_point_at(snap(held.start.x))
    :new_feature(kind) if kind != :pillar => draft_clicked_feature(kind, held.start)
    :door(id) => {
      focus.pick_door(id)
      layout.go_to(:doors)
    }
    else => {}
  }
}

fn draft_train(meters_east: F64) {
  mark = document.settled.train_types[focus.index].mark(focus.track, focus.direction)
  fleet.draft_mark(mark + snap(meters_east) / step)
}

fn draft_point(index: Size, shift: Vector) {
  point = snapped_point(document.settled.edge.points[index].vector() + shift)
  @refusal = platform.draft_point(index, point)
}

fn draft_clicked_feature(kind: FeatureKind, at: Vector) {
  platform.draft_addition(platform.new_feature(kind, place_of(at)))
}

fn place_of(at: Vector) -> Place {
  focus.track.curve.locate(at, at.x - document.plan.edge.west_end().x)
}

fn screen_point(event: PointerEvent) -> Vector { Vector { x: event.client_x, y: event.client_y } }
