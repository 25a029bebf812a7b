// The notice for drivers, ready to print or to paste into a message.
import fields
import icons { Icon }
import extra/data_table
import widgets/toasts
import ../rules/best_marks { with_best_marks }
import ../rules/notice { Order }
import ../rules/steps { steps_text }
import ../rules/train { Direction, list_names }
import ../state/document
import ../state/tracks

data OrderRow { position: Int, train: Text, mark: Text?, shut: Text, open: Text }
pub OrderRow is fields.Fields

const columns = [
  data_table.column("train", "Train", sortable: false, cell_class: "wrap"),
  data_table.column("mark", "Stop at", sortable: false),
  data_table.column("shut", "Keep shut", sortable: false, cell_class: "wrap"),
  data_table.column("open", "Open", sortable: false, cell_class: "wrap"),
]

pub view NoticePanel() {
  live warnings = notice.warnings(document.plan, tracks.drafted_approaches)

  <section class="notice">
    <header class="section-heading">
      <h2>{notice.title(document.plan)}</h2>
      <button class="primary" on.click={use_best_marks()}>
        <Icon name={icons.sparkles}/>"Use the best mark for every train"
      </button>
      <button on.click={copy_notice()}><Icon name={icons.clipboard}/>"Copy"</button>
      <button on.click={Window.print()}><Icon name={icons.printer}/>"Print"</button>
    </header>
    <p class="muted">{notice.preamble(document.plan)}</p>
    for index, warning in @warnings key index { <p class="alert danger">{warning}</p> }
    <div class="directions">
      for direction in [Direction.west, Direction.east] { <Orders direction={direction}/> }
    </div>
  </section>
}

view Orders(direction: Direction) {
  live orders = notice.orders(document.plan, tracks.drafted_approaches, direction)
  live rows = List.filled_by(@orders.size, i => row_for(i, @orders[i]))
  live table = data_table.table(@rows, row => "{row.position}", columns)

  <section class="orders {direction.name}">
    <h3>
      if direction == :west { "← {direction.label}" } else { "{direction.label} →" }
    </h3>
    <data_table.Table table={@table} label={direction.label}>
      view cell(row, field) {
        match field {
          "train" => "{row.train}"
          "mark" => if row.mark is some(mark) {
            <span class="mark-sign">{mark}</span>
          } else {
            <strong class="shuts">{notice.do_not_run}</strong>
          }
          "shut" => <strong class.shuts={row.shut != "None"}>{row.shut}</strong>
          else => "{row.open}"
        }
      }
    </data_table.Table>
  </section>
}

fn row_for(position: Int, order: Order) -> OrderRow {
  OrderRow {
    position,
    train: order.train,
    mark: order.mark.map(mark => steps_text(mark)),
    shut: list_names(order.shut),
    open: list_names(order.open),
  }
}

fn use_best_marks() {
  improved = with_best_marks(document.settled)
  gain = notice.total_open(improved) - notice.total_open(document.settled)
  document.change(plan => plan = improved)
  if gain > 0 {
    toasts.show("That opens {gain.with_noun("more door", "more doors")}.", kind: :success)
  } else {
    toasts.show("No marks would open more doors than these.")
  }
}

action copy_notice() {
  skip if running

  if await Clipboard.write(notice.plain_text(document.plan)) {
    toasts.show("The notice is copied.", kind: :success)
  } else {
    toasts.show("This browser wouldn't copy it.", kind: :error)
  }
}
