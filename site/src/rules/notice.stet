// The notice for drivers: where each train stops in each direction, and which doors stay shut.
import ./outlook { Outlook, survey_platform }
import ./plan { Plan, lay_track, mark_text }
import ./train { Direction }
import ./verdict { Mark, open_doors, shut_doors }

pub data Order { train: Text, mark: Mark, shut: Text, open: Text, open_count: Int }

pub fn orders(plan: Plan, direction: Direction) -> List<Order> {
  track = lay_track(plan.edge, plan.track_offset)
  plan.train_types.map(it => {
    verdicts = plan.verdicts(track, it, direction)
    Order {
      train: it.name,
      mark: it.mark(track, direction),
      shut: it.train.list(shut_doors(verdicts), direction),
      open: it.train.list(open_doors(verdicts), direction),
      open_count: open_doors(verdicts).size,
    }
  })
}

pub fn warnings(plan: Plan) -> List<Text> {
  track = lay_track(plan.edge, plan.track_offset)
  plan.train_types.filter(it => track.find_pinch(it.train).is_strike()).map(it => {
    "{it.name} would strike the platform, and must not run through it."
  })
}

pub fn title(plan: Plan) -> Text { "{plan.name}: stopping marks and doors" }

pub fn preamble(plan: Plan) -> Text {
  "Stop with the nose within {mark_text(plan.tolerance)} of the mark, which is measured east from the "
    + "platform's west end. Cars and doors are counted from the front, so 2A is the second car's first "
    + "door on the platform's side."
}

pub fn plain_text(plan: Plan) -> Text {
  var lines = [title(plan), preamble(plan)] + warnings(plan)
  for direction in Direction.all {
    lines.extend(["", direction.label])
    for order in orders(plan, direction) {
      lines.push(
        "{order.train}: stop at {mark_text(order.mark)}. Keep shut: {order.shut}. Open: {order.open}."
      )
    }
  }

  lines.join("\n")
}

// A train keeps its mark if no door could open at any other.
pub fn with_best_marks(plan: Plan) -> Plan {
  track = lay_track(plan.edge, plan.track_offset)
  var improved = plan
  for edit it in improved.train_types {
    for direction in Direction.all {
      whole = survey_platform(track, it.train, direction, plan.tolerance)
      if Outlook(plan.site(track), whole, plan.tolerance).suggestions.first() is some(best) {
        it.set_mark(direction, best.mark)
      }
    }
  }

  improved
}

pub fn total_open(plan: Plan) -> Int {
  Direction.all.sum(direction => orders(plan, direction).sum(order => order.open_count))
}
