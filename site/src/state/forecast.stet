// What every other mark would mean, in the chosen direction.
//
// Surveying a whole platform is too slow to do at each move of a drag. So the surveys follow the
// settled plan, and only the parts of it that they need. Scoring them is quick, and follows a
// barrier as it's dragged.
import ../rules/outlook { Outlook, find_closures, shared_suggestion, survey_platform }
import ../rules/plan { first_mark }
import ../rules/verdict { Mark, open_doors }
import ./document
import ./focus
import ./tracks

live track = tracks.settled.track
live tolerance = document.settled.tolerance
live surveys = tracks.trains.map(it => survey_platform(@track, it, focus.direction, @tolerance))

// A drag of the west end changes the obstacles' figures, which then don't fit the settled track.
live scored = if @is_stale { document.settled } else { document.plan }

live sites =
  tracks.trains.map(it => @scored.site(@track, tracks.settled_approaches.get(@scored, it)))

pub live outlooks = List.filled_by(@sites.size, i => Outlook(@sites[i], @surveys[i], @tolerance))
pub live outlook = @outlooks[focus.index]
pub live closures = find_closures(@sites[focus.index], @surveys[focus.index], @tolerance)

// The indexes of the trains that can run. It takes two of them to share a mark.
pub live runners = List.filled_by(@outlooks.size, i => i).filter(i => @outlooks[i].can_run)
pub live is_sharing = @runners.size >= 2
pub live shared = if @is_sharing { shared_suggestion(@outlooks) } else { none }

// While the edge is being dragged, all of this is still about the old one.
pub live is_stale = tracks.is_edge_dragged

// The proofs tie the advice to the door lists only if both are given the same plan, train and
// direction. This file and focus.stet each pick those out for themselves.
tested claim @is_stale
  or @outlook.counts[focus.mark - first_mark] == open_doors(focus.verdicts).size

pub fn use_shared_mark(mark: Mark) {
  (direction, moved) = (focus.direction, @runners)
  document.change(plan => for i in moved { plan.train_types[i].set_mark(direction, mark) })
}
