// The pillars and the barriers, each with fields for its place and its size.
import fields
import icons { Icon }
import extra/data_table
import ../rules/curve { Place }
import ../rules/features { new_barrier, new_pillar }
import ../rules/obstacles { Kind, Obstacle }
import ../rules/plan { most_obstacles, unused_id }
import ../state/document
import ../state/focus
import ../state/tools
import ./entry { LengthField }
import ./stretch_field { StretchField }

data ObstacleRow { name: Text, obstacle: Obstacle }
pub ObstacleRow is fields.Fields

const columns = [
  data_table.column("name", "What", sortable: false, width: 100),
  data_table.column("from", "Starts at", width: 140, has_data: false),
  data_table.column("length", "Length", has_data: false),
  data_table.column("setback", "In from edge", has_data: false),
  data_table.actions_column("Remove"),
]

pub view ObstacleTable() {
  live rows = document.plan.obstacles.map(it => ObstacleRow { name: it.name(), obstacle: it })
  live table = data_table.table(@rows, row => row.name, columns, is_paged: false)

  <section class="obstacles">
    <header class="section-heading">
      <h2>"Pillars and barriers"</h2>
      for kind in Kind.all {
        <button class="small" disabled={@rows.size == most_obstacles} on.click={add(kind)}>
          "Add a {kind.name}"
        </button>
      }
    </header>
    <data_table.Table
      table={@table}
      label="Pillars and barriers"
      class="figures"
      cards={false}
      empty="Nothing stands on this platform yet."
    >
      view cell(row, field) {
        <Cell name={row.name} obstacle={row.obstacle} field={field}/>
      }
    </data_table.Table>
  </section>
}

view Cell(name: Str, obstacle: Obstacle, field: Str) {
  fn update(next: Obstacle) {
    document.change(
      plan => for edit it in plan.obstacles {
        if it.id == next.id { it = next }
      }
    )
  }

  match field {
    "name" => <button
      class="plain"
      aria-pressed={tools.selection == :obstacle(obstacle.id)}
      on.click={tools.select(:obstacle(obstacle.id))}
    >
      {name}
    </button>
    "from" | "length" => <StretchField
      name={name}
      stretch={obstacle.stretch()}
      field={field}
      on.enter={update(obstacle.moved_to(value))}
    />
    "setback" => <LengthField
      label="Setback of {name}"
      length={obstacle.setback}
      least={0}
      most={5000}
      on.enter={update(Obstacle { ..obstacle, setback: value })}
    />
    else => <button
      class="ghost icon small"
      aria-label="Remove {name}"
      on.click={tools.remove_obstacle(obstacle.id)}
    >
      <Icon name={icons.x}/>
    </button>
  }
}

// It appears halfway along the platform, and is selected so that it's easy to spot.
fn add(kind: Kind) {
  id = unused_id(document.settled.obstacles.map(it => it.id))
  (middle, length) = (focus.track.curve.length / 2.0, focus.site.length)
  obstacle = match kind {
    :pillar => new_pillar(id, Place { along: middle, across: 1.45 }, length)
    :barrier => new_barrier(id, middle - 2.5, middle + 2.5, length)
  }

  document.change(plan => plan.obstacles.push(obstacle))
  tools.select(:obstacle(id))
}
