// The exits, each with fields for its place and its length.
import fields
import extra/data_table
import ../rules/exits { Exit }
import ../rules/plan { most_exits }
import ../state/focus
import ../state/platform
import ./feature_cell { FeatureCell }

data ExitRow { name: Text, exit: Exit, is_closed: Bool }
pub ExitRow is fields.Fields

const columns = [
  data_table.column("name", "What", sortable: false, width: 100),
  data_table.column("from", "Starts at", width: 140, has_data: false),
  data_table.column("length", "Length", has_data: false),
  data_table.column("is_closed", "State", sortable: false),
  data_table.actions_column("Remove"),
]

pub view ExitTable() {
  live rows = focus.site.ways_out.map(way => ExitRow {
    name: way.exit.name(),
    exit: way.exit,
    is_closed: way.floor is none,
  })

  live table = data_table.table(@rows, row => row.name, columns, is_paged: false)

  <section class="exits">
    <header class="section-heading">
      <h2>"Exits"</h2>
      <button
        class="small"
        disabled={@rows.size == most_exits}
        on.click={platform.add_feature(:exit)}
      >
        "Add an exit"
      </button>
    </header>
    <data_table.Table
      table={@table}
      label="Exits"
      class="figures"
      cards={false}
      empty="This platform has no exits yet."
    >
      view cell(row, field) {
        match field {
          "is_closed" => if row.is_closed {
            <strong class="shuts">"Closed"</strong>
          } else {
            "Open"
          }
          else => <FeatureCell feature={:exit(row.exit)} field={field}/>
        }
      }
    </data_table.Table>
  </section>
}
