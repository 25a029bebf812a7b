// Which train the planner is looking at, and what the plan means for it.
import ../rules/approaches { Approaches }
import ../rules/train { Direction, DoorId }
import ./document
import ./tracks

var chosen_id: Int? = none
pub var direction = Direction.east
var picked_id: DoorId? = none

// If the chosen type has been removed, the first one stands in.
pub live index = document.plan.train_types.find_where(it => it.id == @chosen_id) else 0
pub live chosen = document.plan.train_types[@index]

pub live track = tracks.drafted.track
pub live train = @chosen.train
pub live mark = @chosen.mark(@track, @direction)

// Where the chosen train comes closest to the edge.
live approaches = Approaches(tracks.drafted, [@train])
pub live approach = @approaches.get(document.plan, @train)

pub live site = document.plan.site(@track, @approach)
pub live verdicts = document.plan.verdicts(@track, @chosen, @approach, @direction)

// The door to look at closely. Until one is picked, it's the one with the widest gap.
pub live picked = @verdicts.max_by(it => (it.id == @picked_id, @site.gap(it.at_mark) else 0))

pub fn label(id: DoorId) -> Text { @train.label(id, @direction) }

pub fn pick_door(id: DoorId) { @picked_id = id }

pub fn choose_train(id: Int) { @chosen_id = id }

pub fn choose_direction(next: Direction) { @direction = next }
