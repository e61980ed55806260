// A review's slips, in order. Only the rows in view are drawn, since there may be thousands.
import fields
import extra/data_table
import ./minutes
import ./review { Review }
import ./reviewing
import ./slips { kind_of }
import ./wording { Color, color_of }

data Line { moment: Size, lap: Int, card: Color, kind: Text, cost: Int }
Line is fields.Fields

const columns = [
  data_table.column("lap", "Lap", sortable: false),
  data_table.column("card", "Card", sortable: false),
  data_table.column("kind", "Slip", sortable: false),
  data_table.column("cost", "Cost", sortable: false),
]

pub view SlipList(review: Review) {
  // A review's slips never change, so these aren't worked out again at each step.
  var lines = review.slips.map(slip => Line {
    moment: slip.moment,
    lap: minutes.lap_of(review.game, slip.moment) + 1,
    card: color_of(slip.seat),
    kind: kind_of(slip.beam),
    cost: slip.cost,
  })

  live table = data_table.table(@lines, line => "{line.moment}", columns, is_paged: false)
  live current = review.coming_slip()?.moment

  <data_table.Table class="slips" table={@table} label="Slips" cards={false}>
    view cell(line, field) {
      match field {
        "lap" => {
          <button
            class="row-link plain"
            aria-label="Lap {line.lap.with_commas()}, {line.card.label}, a {line.kind}, costing {line.cost}"
            aria-current={if @current == line.moment { "true" }}
            on.click={reviewing.go_to(line.moment)}
          >
            {line.lap.with_commas()}
          </button>
        }
        "card" => <b class="name color-{line.card.name}">{line.card.label}</b>
        "kind" => "{line.kind}"
        else => "{line.cost}"
      }
    }
  </data_table.Table>
}
