// Changes to the platform: its name and settings, its features, and its edge. Each is one step for
// Undo, apart from the drafts, which show what a drag would do.
import widgets/toasts
import ../rules/curve { Place }
import ../rules/edge { Point }
import ../rules/features { Feature, FeatureId, FeatureKind, Part }
import ../rules/plan { Name, Plan, most_exits, most_obstacles }
import ../rules/points { Refusal }
import ../rules/settings { Setting }
import ../rules/sketch { sketched_edge }
import ../rules/units { Millimeters, snap }
import ../rules/vector { Vector }
import ./document
import ./drag
import ./focus
import ./tools { Selection }

pub fn rename(name: Name) { document.change(plan => plan.name = name) }

pub fn set(setting: Setting, length: Int) {
  document.change(plan => setting.set(edit plan, length))
}

// Returns false, and says why, if the plan can't hold another of this kind.
pub fn check_room_for(kind: FeatureKind) -> Bool {
  (count, most, noun) = if kind == :exit {
    (document.settled.exits.size, most_exits, "exits")
  } else {
    (document.settled.obstacles.size, most_obstacles, "pillars and barriers")
  }

  if count == most {
    toasts.show("A plan can have at most {most} {noun}.", kind: :warning)
  }

  count < most
}

// The feature that a click here would add.
pub fn new_feature(kind: FeatureKind, place: Place) -> Feature {
  features.new_at(document.settled, kind, place, focus.site.length)
}

// It appears halfway along the platform, and is selected so that it's easy to spot. A pillar's face
// is then 1 m in from the edge.
pub fn add_feature(kind: FeatureKind) {
  added = new_feature(kind, Place { along: focus.track.curve.length / 2.0, across: 1.45 })
  document.change(plan => features.add(edit plan, added))
  tools.select(:feature(added.id()))
}

pub fn update_feature(next: Feature) { document.change(plan => features.update(edit plan, next)) }

pub fn draft_addition(added: Feature) { drag.draft(plan => features.add(edit plan, added)) }

pub fn draft_drawn_feature(kind: FeatureKind, from: Place, to: Place) {
  draft_addition(features.new_between(document.settled, kind, from, to, focus.site.length))
}

pub fn draft_dragged_feature(id: FeatureId, part: Part, from: Place, to: Place) {
  held = features.find(document.settled, id) else return
  (east, inward) = (snap(to.along - from.along), snap(to.across - from.across))
  next = held.dragged(part, east, inward, focus.site.length)
  drag.draft(plan => features.update(edit plan, next))
}

// Returns false, and says why, if the change is refused.
fn change_edge(reshaped: fn(Plan) -> Plan fails Refusal) -> Bool {
  next = reshaped(document.settled) catch refusal {
    toasts.show(refusal.message(), kind: :warning)
    return false
  }

  document.change(plan => plan = next)
  true
}

pub fn move_point(index: Size, point: Point) {
  _ = change_edge(plan => points.with_point_at(plan, index, point))
}

pub fn add_point() { _ = change_edge(plan => points.with_widest_span_split(plan)) }

pub fn add_point_at(x: Millimeters) { _ = change_edge(plan => points.with_point_added(plan, x)) }

pub fn sketch_edge(stroke: [Vector]) {
  _ = change_edge(plan => {
    Plan { ..plan, edge: sketched_edge(stroke) catch flaw { fail Refusal.flawed(flaw) } }
  })
}

// If the point can't go there, this returns why, and the draft stays at the last place that it
// could.
pub fn draft_point(index: Size, point: Point) -> Refusal? {
  next = points.with_point_at(document.settled, index, point) catch refusal { return refusal }
  drag.draft(plan => plan = next)
  none
}

// Once it's gone, nothing is selected.
pub fn remove(target: Selection) {
  match target {
    :feature(id) => document.change(plan => features.remove(edit plan, id))
    :point(index) => if not change_edge(plan => points.without_point(plan, index)) { return }
    :nothing => return
  }

  tools.select(:nothing)
}

// A key may be pressed by mistake, so this says what it has removed.
pub fn remove_by_key() {
  if not tools.is_just_selected { return }
  name = tools.selection_name() else return
  before = document.settled
  remove(tools.selection)
  if document.settled != before { toasts.show("Removed {name}.") }
}
