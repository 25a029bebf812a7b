// Which train the planner is looking at, and what the plan means for it.
import ../rules/plan { lay_track, nearest_mark }
import ../rules/train { Direction }
import ./document

var chosen_id: u16 = 0
pub var direction = Direction.east

// If the chosen type has been removed, the first one stands in.
pub live index = document.plan.train_types.find_where(it => it.id == @chosen_id) else 0
pub live chosen = document.plan.train_types[@index]

live edge = document.plan.edge
live track_offset = document.plan.track_offset
pub live track = lay_track(@edge, @track_offset)
pub live site = document.plan.site(@track)

pub live train = @chosen.train
pub live mark = @chosen.mark(@track, @direction)
pub live verdicts = document.plan.verdicts(@track, @chosen, @direction)

pub fn choose_train(id: u16) { @chosen_id = id }

pub fn choose_direction(next: Direction) { @direction = next }

// Shows the train at another mark, until the draft is kept or dropped.
pub fn slide_mark(stop: Int) {
  (at, heading, next) = (@index, @direction, nearest_mark(@track, stop))
  document.draft_change(it => it.train_types[at].set_mark(heading, next))
}

pub fn set_mark(stop: Int) {
  slide_mark(stop)
  document.keep_draft()
}
