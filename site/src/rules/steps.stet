// Marks, tolerances and room to spare are all counted in steps of 10 cm.
import ./units { from_meters, read_meters }

// A step in millimeters. A train's nose is placed a whole number of steps from the west end.
pub const step = 100

pub fn stop_meters(stop: Int) -> F64 { F64(stop) / 10.0 }

// Writes any number of steps as a distance, as in "12.5 m".
pub fn steps_text(steps: Int) -> Text { "{stop_meters(steps).to_fixed(1)} m" }

// A mark's text is the very distance at which the nose is put. There are few enough marks for the
// build to try them all.
const marks_read_true: Bool = List.filled_by(4701, i => i - 200).all(mark => {
  written = read_meters(steps_text(mark).strip_suffix(" m") else "")
  written == mark * step and written == from_meters(stop_meters(mark))
})

pub proof fn a_mark_is_written_exactly() { claim marks_read_true }
