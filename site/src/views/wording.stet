// The page's words for what the rules have found.
import ../rules/clearance { Site }
import ../rules/steps { steps_text, step }
import ../rules/train { Direction }
import ../rules/verdict { Verdict }

// Why a door is shut, as in "Pillar, if it stops 0.3 m short".
pub fn reason(verdict: Verdict, direction: Direction) -> Text {
  trouble = verdict.trouble else return ""
  if trouble.drift == 0 { return trouble.fault.label }
  way = if trouble.drift * direction.sign > 0 { "long" } else { "short" }
  "{trouble.fault.label}, if it stops {steps_text(trouble.drift.abs())} {way}"
}

// Where people go from an open door, as in "11.3 m to Exit 1". The walk is rounded up.
pub fn way_out(verdict: Verdict, site: Site) -> Text {
  walk = site.shortest_walk(verdict.at_mark) else return ""
  "{steps_text(walk.length.ceil_div(step))} to {walk.exit.name()}"
}
