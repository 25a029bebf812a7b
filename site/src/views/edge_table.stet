// The points that the edge passes through, as a surveyor would list them.
import fields
import icons { Icon }
import extra/data_table
import ../rules/edge { Point }
import ../state/document
import ../state/focus
import ../state/platform
import ./entry { LengthField }

data PointRow { index: Size, point: Point }
pub PointRow is fields.Fields

const columns = [
  data_table.column("name", "Point", width: 60, has_data: false),
  data_table.column("east", "East", has_data: false),
  data_table.column("north", "North", has_data: false),
  data_table.actions_column("Remove"),
]

const farthest = 500_000

pub view EdgeTable() {
  live points = document.plan.edge.points
  live rows = List.filled_by(@points.size, index => PointRow { index, point: @points[index] })
  live table = data_table.table(@rows, row => "{row.index}", columns, is_paged: false)
  live radius = document.plan.edge.tightest_radius()

  <section class="edge">
    <header class="section-heading">
      <h2>"Edge"</h2>
      <button class="small" on.click={platform.add_point()}>"Add a point"</button>
    </header>
    <data_table.Table table={@table} label="Points of the edge" class="figures" cards={false}>
      view cell(row, field) {
        <Cell index={row.index} point={row.point} field={field}/>
      }
    </data_table.Table>
    <p class="muted edge-facts">
      "It's {focus.track.curve.length.to_fixed(1)} m long, and "
      if @radius is some(meters) {
        "its tightest bend has a radius of {meters} m."
      } else {
        "straight."
      }
    </p>
  </section>
}

// The plan's y runs south, so it's negated to show how far north a point is.
view Cell(index: Size, point: Point, field: Str) {
  name = "point {index + 1}"

  match field {
    "name" => "{index + 1}"
    "east" => <LengthField
      label="Easting of {name}"
      length={point.x}
      least={-farthest}
      most={farthest}
      on.enter={platform.move_point(index, Point { ..point, x: value })}
    />
    "north" => <LengthField
      label="Northing of {name}"
      length={-point.y}
      least={-farthest}
      most={farthest}
      on.enter={platform.move_point(index, Point { ..point, y: -value })}
    />
    else => <button
      class="ghost icon small"
      aria-label="Remove {name}"
      on.click={platform.remove(:point(index))}
    >
      <Icon name={icons.x}/>
    </button>
  }
}
