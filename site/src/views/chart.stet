// Every mark at once. The upper part shows how many doors each would open. Below it is a lane for
// each door, colored wherever that door would be shut. Both drawings have one unit for each mark.
import ../rules/clearance { Fault }
import ../rules/outlook { Closure }
import ../rules/plan { first_mark }
import ../state/document
import ../state/drag
import ../state/fleet
import ../state/focus
import ../state/forecast

live mark_count = forecast.outlook.counts.size
live door_count = max(forecast.outlook.door_count, 1)
live span = "{F64(first_mark) - 0.5} 0 {@mark_count} {@door_count}"

fn percent_across(mark: Int) -> F64 { (F64(mark - first_mark) + 0.5) / F64(@mark_count) * 100.0 }

pub view Chart() {
  live slide = drag.slide()

  fn follow(event: PointerEvent) {
    steps = (event.x / event.width * F64(@mark_count)).floor().to_int_clamped(0, @mark_count - 1)
    fleet.draft_mark(first_mark + steps)
  }

  <div
    id="chart"
    class="chart"
    class.stale={forecast.is_stale}
    role="img"
    aria-label="How many doors open at each mark, and why the others are shut"
    on.pointerdown={
      if event.button != 0 { return }
      @slide.begin()
      follow(event)
    }
    on.pointermove={if @slide.is_on { follow(event) }}
    on.pointerup={@slide.finish()}
    on.pointercancel={@slide.cancel()}
  >
    <Counts/>
    <Lanes/>
    <Axis/>
    <div class="cursor" style.left="{percent_across(focus.mark).clamp(0.0, 100.0)}%"></div>
  </div>
  <ul class="legend">
    <li><i class="clear"></i>"Open"</li>
    for fault in Fault.all {
      if fault is :out_of_use | :touching | :strike
          and not forecast.closures.any(it => it.fault == fault) {
        continue
      }
      if fault is :no_way_out | :too_far and document.plan.exits.is_empty() { continue }
      <li><i class="fault-{fault.name}"></i>{fault.label}</li>
    }
  </ul>
}

view Counts() {
  <div class="counts">
    <span class="side-label top">"{forecast.outlook.door_count} open"</span>
    <span class="side-label bottom">"0"</span>
    <svg viewBox={@span} preserveAspectRatio="none">
      <path d={skyline(forecast.outlook.counts, @door_count)}/>
    </svg>
    for rank, suggestion in forecast.outlook.suggestions key rank {
      <span
        class="rank"
        style.left="{percent_across(suggestion.mark)}%"
        style.bottom="{F64(suggestion.open_count) / F64(@door_count) * 100.0}%"
      >
        "{rank + 1}"
      </span>
    }
  </div>
}

fn skyline(counts: [Int], floor: Int) -> Text {
  left = F64(first_mark) - 0.5
  var path = "M {left} {floor}"
  for i, count in counts {
    if i == 0 or count != counts[i - 1] { path.add(" H {left + F64(i)} V {floor - count}") }
  }

  path + " H {left + F64(counts.size)} V {floor} Z"
}

view Lanes() {
  live doors = focus.train.platform_doors(focus.direction)

  <div class="lanes">
    // The first fault is drawn last, so it's the one that shows where several overlap.
    <svg viewBox={@span} preserveAspectRatio="none">
      for fault in Fault.all.reversed() {
        <path
          class="fault-{fault.name}"
          d={boxes(forecast.closures.filter(it => it.fault == fault))}
        />
      }
    </svg>
    for index, _ in focus.train.cars key index {
      share = @doors.count(id => id.car == index)
      if share == 0 { continue }
      <div class="car-lanes" style.flex-grow={share}>
        <span class="side-label">"Car {index + 1}"</span>
      </div>
    }
  </div>
}

fn boxes(closures: [Closure]) -> Text {
  closures
    .map(
      it => "M {F64(it.first) - 0.5} {it.door} H {F64(it.last) + 0.5} v 1 H {F64(it.first) - 0.5} Z"
    )
    .join(" ")
}

view Axis() {
  live spacing = if @mark_count > 1800 { 400 } else if @mark_count > 900 { 200 } else { 100 }

  <div class="axis">
    for mark in 0..first_mark + @mark_count by @spacing {
      <span style.left="{percent_across(mark)}%">
        if mark == 0 { "0 m" } else { "{mark / 10}" }
      </span>
    }
  </div>
}
