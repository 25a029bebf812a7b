// Swapping the whole plan, for a file or a sample. Each is one step that Undo takes back.
import browser
import json
import widgets/dialog
import widgets/toasts
import ../rules/plan { Plan }
import ./document
import ./tools

// The largest plan is a small fraction of this.
const most_bytes = 1_000_000

pub fn replace_plan(next: Plan) {
  document.step_to(next)
  tools.take_up(:move)
  toasts.show("Opened {next.name}. Undo brings back the plan that you had.")
}

// Undo's steps go with the tab, so they aren't enough to keep the plan that's replaced.
pub action offer(next: Plan) {
  queue if running

  is_wanted = await dialog.confirm(
    "Replace {document.settled.name} with {next.name}?",
    detail: "This browser keeps only one plan. To keep the one that you have, download it first.",
    accept: "Replace it",
    is_destructive: true,
  )
  if is_wanted { replace_plan(next) }
}

pub fn download() {
  Files.download(File([json.pretty(json.encode(document.settled))], "{document.settled.name}.json"))
}

pub action open(file: File) {
  queue if running

  text = if Files.size(file) <= most_bytes { await Files.read_text(file) } else { none }
  plan = json.try_decode<Plan>(text else "") else return toasts.show(
    "That file isn't a platform plan, so nothing has changed.",
    kind: :error,
  )
  offer(plan)
}
