// The page's words for what the rules have found.
import ../rules/plan { mark_text }
import ../rules/train { Direction }
import ../rules/verdict { Verdict }

// Why a door is shut, as in "Pillar, if it stops 0.3 m short".
pub fn reason(verdict: Verdict, direction: Direction) -> Text {
  trouble = verdict.trouble else return ""
  if trouble.drift == 0 { return trouble.fault.label }
  way = if trouble.drift * direction.sign > 0 { "long" } else { "short" }
  "{trouble.fault.label}, if it stops {mark_text(trouble.drift.abs())} {way}"
}
