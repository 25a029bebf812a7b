// Swapping the whole plan, for a file or a sample. Each is one step that Undo takes back.
import browser
import json
import widgets/toasts
import ../rules/plan { Plan }
import ./document
import ./tools

// The largest plan is a small fraction of this.
const most_bytes = 1_000_000

pub fn replace_plan(next: Plan) {
  document.change(plan => plan = next)
  tools.take_up(:move)
  toasts.show("Opened {next.name}. Undo brings back the plan that you had.")
}

pub fn download() {
  Files.download(File([json.pretty(json.encode(document.settled))], "{document.settled.name}.json"))
}

pub action open(file: File) {
  queue if running

  text = if Files.size(file) <= most_bytes { await Files.read_text(file) } else { none }
  plan = json.try_decode<Plan>(text else "") else return toasts.show(
    "That file isn't a platform plan, so nothing has changed.",
    kind: :error,
  )
  replace_plan(plan)
}
