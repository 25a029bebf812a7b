// Every door on the platform's side, with its measurements.
import fields
import extra/data_table
import ../rules/train { DoorId, most_cars, most_doors }
import ../rules/units { to_meters }
import ../rules/verdict { Verdict }
import ../state/document
import ../state/fleet
import ../state/focus
import ./close_up { CloseUp }
import ./wording { reason, way_out }

// The gaps are none for a door that's past the end of the platform.
data DoorRow {
  id: DoorId,
  position: Int,
  name: Text,
  is_open: Bool,
  reason: Text,
  along: Int,
  gap: Int?,
  widest: Int?,
  is_out_of_use: Bool,
}

pub DoorRow is fields.Fields

const columns = [
  data_table.column("position", "Door"),
  data_table.column("is_open", "Order"),
  data_table.column("reason", "Why", cell_class: "wrap"),
  data_table.column("along", "Along (m)"),
  data_table.column("gap", "Gap (mm)"),
  data_table.column("widest", "Worst in tolerance (mm)"),
  data_table.column("is_out_of_use", "Out of use"),
]

fn row_for(position: Int, verdict: Verdict) -> DoorRow {
  DoorRow {
    id: verdict.id,
    position,
    name: focus.label(verdict.id),
    is_open: verdict.is_open(),
    reason: if verdict.is_open() {
      way_out(verdict, focus.site)
    } else {
      reason(verdict, focus.direction)
    },
    along: (verdict.at_mark.from + verdict.at_mark.to) / 2,
    gap: focus.site.gap(verdict.at_mark),
    widest: focus.site.gap(verdict.swept),
    is_out_of_use: focus.train.is_out_of_use(verdict.id, focus.direction),
  }
}

pub view DoorsPanel() {
  // One page has room for every door.
  var query = data_table.Query { page_size: most_cars * most_doors }
  live rows = List.filled_by(focus.verdicts.size, i => row_for(i, focus.verdicts[i]))
  live table = data_table.table(@rows, row => row.name, columns, @query, on.query: @query = value)

  <div class="doors-panel">
    <data_table.Table
      table={@table}
      label="Doors"
      class="door-table"
      empty="This train has no doors on the platform's side."
    >
      view cell(row, field) { <Cell row={row} field={field}/> }
    </data_table.Table>
    if focus.picked is some(verdict) { <CloseUp verdict={verdict}/> }
  </div>
}

view Cell(row: DoorRow, field: Str) {
  match field {
    "position" => <button
      class="plain row-link"
      aria-label="Look at door {row.name}"
      aria-current={focus.picked?.id == row.id}
      on.click={focus.pick_door(row.id)}
    >
      <span class="door-chip" class.shut={not row.is_open}>{row.name}</span>
    </button>
    "is_open" => if row.is_open { "Open" } else { <strong class="shuts">"Shut"</strong> }
    "reason" => "{row.reason}"
    "along" => "{to_meters(row.along).to_fixed(1)}"
    "gap" => <GapCell gap={row.gap}/>
    "widest" => <GapCell gap={row.widest}/>
    else => <input
      type="checkbox"
      aria-label="Out of use: {row.name}"
      checked={row.is_out_of_use}
      on.change={fleet.set_out_of_use(row.id, checked)}
    />
  }
}

view GapCell(gap: Int?) {
  if gap is some(width) {
    <span class.shuts={width > document.plan.limits.widest_gap or width <= 0}>"{width}"</span>
  } else {
    "–"
  }
}
