// The pillars and the barriers, each with fields for its place and its size.
import fields
import extra/data_table
import ../rules/features { FeatureKind }
import ../rules/obstacles { Obstacle }
import ../rules/plan { most_obstacles }
import ../state/document
import ../state/platform
import ./entry { LengthField }
import ./feature_cell { FeatureCell }

data ObstacleRow { name: Text, obstacle: Obstacle }
pub ObstacleRow is fields.Fields

const columns = [
  data_table.column("name", "What", sortable: false, width: 100),
  data_table.column("from", "Starts at", width: 140, has_data: false),
  data_table.column("length", "Length", has_data: false),
  data_table.column("setback", "In from edge", has_data: false),
  data_table.actions_column("Remove"),
]

pub view ObstacleTable() {
  live rows = document.plan.obstacles.map(it => ObstacleRow { name: it.name(), obstacle: it })
  live table = data_table.table(@rows, row => row.name, columns, is_paged: false)

  <section class="obstacles">
    <header class="section-heading">
      <h2>"Pillars and barriers"</h2>
      for kind in [FeatureKind.pillar, FeatureKind.barrier] {
        <button
          class="small"
          disabled={@rows.size == most_obstacles}
          on.click={platform.add_feature(kind)}
        >
          "Add a {kind.name}"
        </button>
      }
    </header>
    <data_table.Table
      table={@table}
      label="Pillars and barriers"
      class="figures"
      cards={false}
      empty="Nothing stands on this platform yet."
    >
      view cell(row, field) {
        match field {
          "setback" => <SetbackField obstacle={row.obstacle}/>
          else => <FeatureCell feature={:obstacle(row.obstacle)} field={field}/>
        }
      }
    </data_table.Table>
  </section>
}

view SetbackField(obstacle: Obstacle) {
  <LengthField
    label="Setback of {obstacle.name()}"
    length={obstacle.setback}
    least={0}
    most={5000}
    on.enter={platform.update_feature(:obstacle(Obstacle { ..obstacle, setback: value }))}
  />
}
