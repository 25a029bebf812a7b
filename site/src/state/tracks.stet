// The track, and how close the trains come to the edge. That's slow to find, so it's kept here, and
// follows only the parts of the plan that it needs.
//
// All are kept in one shape, and differ only in which edge and which trains they're for:
// - The forecast is too slow to follow a drag, so it has the settled edge, and every train.
// - The notice follows a drag, so it has the drafted edge, and every train.
// - focus.stet has the drafted edge too, but only the chosen train, so that a drag stays quick.
import ../rules/approaches { Approaches, LaidTrack }
import ./document

live settled_edge = document.settled.edge
live drafted_edge = document.plan.edge
pub live is_edge_dragged = @drafted_edge != @settled_edge

// No drag changes these, so they serve both edges.
live offset = document.settled.track_offset
pub live trains = document.settled.train_types.map(it => it.train)

pub live settled = LaidTrack(@settled_edge, @offset)
pub live drafted = LaidTrack(@drafted_edge, @offset)

pub live settled_approaches = Approaches(@settled, @trains)
pub live drafted_approaches = Approaches(@drafted, @trains)
