// A press on the plan, from when the pointer goes down until it's let go or called off. All that a
// drag does is done to the document's draft.
import widgets/toasts
import ../rules/curve { Place }
import ../rules/edge { snapped_point }
import ../rules/exits { Exit }
import ../rules/features { Part }
import ../rules/framing { platform_depth }
import ../rules/obstacles { Obstacle }
import ../rules/plan { most_exits, most_obstacles, unused_id }
import ../rules/points { Refusal, with_point_added, with_point_at }
import ../rules/sketch { sketched_edge }
import ../rules/survey { step }
import ../rules/train { DoorId }
import ../rules/units { Millimeters, snap }
import ../rules/vector { Vector }
import ./document
import ./fingers
import ./focus
import ./layout
import ./tools

pub type Grip =
  | train
  | door(DoorId)
  | obstacle(id: Int, part: Part)
  | exit(id: Int, part: Part)
  | point(index: Size)
  | new_pillar(id: Int)
  | new_barrier(id: Int)
  | new_exit(id: Int)
  | sketch

data Press { pointer: Int, grip: Grip, start: Vector, on_screen: Vector, has_moved: Bool = false }

// A press that strays fewer pixels than this is a click.
const click_slop = 3.0

var press: Press? = none
var touched: Grip? = none
pub var stroke = List<Vector>()

// Why the point that's being dragged has stopped following.
pub var refusal: Refusal? = none

pub live is_active = @press is not none

// A drag is measured against the plan as it was, so it ends if anything else changes that. A
// second finger ends it too.
task cancel_when_overtaken {
  restart on document.settled, focus.chosen.id, focus.direction, tools.tool, fingers.is_pinching

  cancel()
}

// A piece of the drawing reports the press first, and then the drawing calls `begin`.
pub fn touch(grip: Grip) {
  if @touched is none { @touched = grip }
}

// Returns false if the press isn't for the plan, and can pan or zoom the picture instead.
pub fn begin(event: PointerEvent, at: Vector) -> Bool {
  piece = @touched.take()
  if fingers.is_pinching {
    tools.select(:nothing)
    return false
  }

  if @is_active { return true }
  if event.button != 0 { return false }

  grip = piece else grip_on_ground(at) else {
    tools.select(:nothing)
    return false
  }

  @press = Press { pointer: event.id, grip, start: at, on_screen: screen_point(event) }
  tools.select(match grip {
    :obstacle(id, _) | :new_pillar(id) | :new_barrier(id) => :obstacle(id)
    :exit(id, _) | :new_exit(id) => :exit(id)
    :point(index) => :point(index)
    else => :nothing
  })

  match grip {
    :new_pillar(id) => draft_pillar(id, at)
    :sketch => @stroke = [at]
    else => {}
  }

  true
}

fn grip_on_ground(at: Vector) -> Grip? {
  if tools.tool == :edge { return :sketch }

  place = place_of(at)
  is_on_floor = -2.0 <= place.along <= focus.track.curve.length + 2.0
    and -1.0 <= place.across <= platform_depth + 1.0
  if tools.tool == :move or not is_on_floor { return none }
  if tools.tool == :exit { return grip_for_new_exit() }
  if document.settled.obstacles.size == most_obstacles {
    toasts.show("A plan can have at most {most_obstacles} pillars and barriers.", kind: :warning)
    return none
  }

  id = unused_id(document.settled.obstacles.map(it => it.id))
  if tools.tool == :pillar { :new_pillar(id) } else { :new_barrier(id) }
}

fn grip_for_new_exit() -> Grip? {
  if document.settled.exits.size == most_exits {
    toasts.show("A plan can have at most {most_exits} exits.", kind: :warning)
    return none
  }

  :new_exit(unused_id(document.settled.exits.map(it => it.id)))
}

pub fn follow(event: PointerEvent, at: Vector) {
  held = @press else return
  if event.id != held.pointer { return }
  if not held.has_moved and (screen_point(event) - held.on_screen).length() < click_slop { return }

  @press = Press { ..held, has_moved: true }
  (from, to) = (place_of(held.start), place_of(at))
  match held.grip {
    :train | :door(_) => draft_mark(to.along - from.along)
    :obstacle(id, part) => draft_obstacle(id, part, from, to)
    :exit(id, part) => draft_exit(id, part, snap(to.along - from.along))
    :point(index) => draft_point(index, at - held.start)
    :new_pillar(id) => draft_pillar(id, at)
    :new_barrier(id) => draft_barrier(id, from.along, to.along)
    :new_exit(id) =>
      draft_new_exit(features.exit_between(id, from.along, to.along, focus.site.length))
    :sketch => @stroke.push(at)
  }
}

pub fn finish(event: PointerEvent) {
  held = @press else return
  if event.id != held.pointer { return }

  _ = conclude(held) catch why { toasts.show(why.message(), kind: :warning) }
  document.keep_draft()
  cancel()
}

// Most grips have done their work by the time that they're let go. These are the rest.
fn conclude(held: Press) {
  match held.grip {
    :door(id) if not held.has_moved => {
      focus.pick_door(id)
      layout.go_to(:doors)
    }
    :new_barrier(id) if not held.has_moved => {
      along = place_of(held.start).along
      draft_barrier(id, along - 2.5, along + 2.5)
    }
    :new_exit(id) if not held.has_moved => {
      draft_new_exit(features.new_exit(id, place_of(held.start).along, focus.site.length))
    }
    :sketch if not held.has_moved => {
      next = with_point_added(document.settled, snap(held.start.x))
      document.draft_change(plan => plan = next)
    }
    :sketch => {
      edge = sketched_edge(@stroke) catch flaw { fail Refusal.flawed(flaw) }
      document.draft_change(plan => plan.edge = edge)
    }
    else => {}
  }
}

pub fn cancel() {
  if @press.take() is not none { document.drop_draft() }
  @stroke = []
  @refusal = none
}

fn draft_mark(meters_east: F64) {
  mark = document.settled.train_types[focus.index].mark(focus.track, focus.direction)
  focus.slide_mark(mark + snap(meters_east) / step)
}

fn draft_obstacle(id: Int, part: Part, from: Place, to: Place) {
  (east, inward) = (snap(to.along - from.along), snap(to.across - from.across))
  length = focus.site.length
  document.draft_change(
    plan => for edit it in plan.obstacles {
      if it.id == id { it = features.dragged(it, part, east, inward, length) }
    }
  )
}

fn draft_exit(id: Int, part: Part, east: Millimeters) {
  length = focus.site.length
  document.draft_change(
    plan => for edit it in plan.exits {
      if it.id == id {
        it = it.moved_to(features.dragged_along(it.stretch(), part, east, length))
      }
    }
  )
}

// If the edge can't go there, the draft stays at the last place that it could.
fn draft_point(index: Size, shift: Vector) {
  point = snapped_point(document.settled.edge.points[index].vector() + shift)
  next = with_point_at(document.settled, index, point) catch why {
    @refusal = why
    return
  }

  @refusal = none
  document.draft_change(plan => plan = next)
}

fn draft_pillar(id: Int, at: Vector) {
  draft_addition(features.new_pillar(id, place_of(at), focus.site.length))
}

fn draft_barrier(id: Int, one: F64, other: F64) {
  draft_addition(features.new_barrier(id, one, other, focus.site.length))
}

fn draft_addition(obstacle: Obstacle) {
  document.draft_change(plan => plan.obstacles.push(obstacle))
}

fn draft_new_exit(exit: Exit) { document.draft_change(plan => plan.exits.push(exit)) }

fn place_of(at: Vector) -> Place {
  focus.track.curve.locate(at, at.x - document.plan.edge.west_end().x)
}

fn screen_point(event: PointerEvent) -> Vector { Vector { x: event.client_x, y: event.client_y } }
