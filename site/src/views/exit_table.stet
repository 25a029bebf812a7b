// The exits, each with fields for its place and its length.
import fields
import icons { Icon }
import extra/data_table
import ../rules/exits { Exit }
import ../rules/features { new_exit }
import ../rules/plan { most_exits, unused_id }
import ../rules/units { Stretch }
import ../state/document
import ../state/focus
import ../state/tools
import ./stretch_field { StretchField }

data ExitRow { name: Text, exit: Exit, is_closed: Bool }
pub ExitRow is fields.Fields

const columns = [
  data_table.column("name", "What", sortable: false, width: 100),
  data_table.column("from", "Starts at", width: 140, has_data: false),
  data_table.column("length", "Length", has_data: false),
  data_table.column("is_closed", "State", sortable: false),
  data_table.actions_column("Remove"),
]

pub view ExitTable() {
  live rows = focus.site.ways_out.map(way => ExitRow {
    name: way.exit.name(),
    exit: way.exit,
    is_closed: way.floor is none,
  })

  live table = data_table.table(@rows, row => row.name, columns, is_paged: false)

  <section class="exits">
    <header class="section-heading">
      <h2>"Exits"</h2>
      <button class="small" disabled={@rows.size == most_exits} on.click={add()}>
        "Add an exit"
      </button>
    </header>
    <data_table.Table
      table={@table}
      label="Exits"
      class="figures"
      cards={false}
      empty="This platform has no exits yet."
    >
      view cell(row, field) { <Cell row={row} field={field}/> }
    </data_table.Table>
  </section>
}

view Cell(row: ExitRow, field: Str) {
  fn place(next: Stretch) {
    document.change(
      plan => for edit it in plan.exits {
        if it.id == row.exit.id { it = it.moved_to(next) }
      }
    )
  }

  match field {
    "name" => <button
      class="plain"
      aria-pressed={tools.selection == :exit(row.exit.id)}
      on.click={tools.select(:exit(row.exit.id))}
    >
      {row.name}
    </button>
    "from" | "length" => <StretchField
      name={row.name}
      stretch={row.exit.stretch()}
      field={field}
      on.enter={place(value)}
    />
    "is_closed" => if row.is_closed { <strong class="shuts">"Closed"</strong> } else { "Open" }
    else => <button
      class="ghost icon small"
      aria-label="Remove {row.name}"
      on.click={tools.remove_exit(row.exit.id)}
    >
      <Icon name={icons.x}/>
    </button>
  }
}

// It appears halfway along the platform, and is selected so that it's easy to spot.
fn add() {
  id = unused_id(document.settled.exits.map(it => it.id))
  exit = new_exit(id, focus.track.curve.length / 2.0, focus.site.length)
  document.change(plan => plan.exits.push(exit))
  tools.select(:exit(id))
}
