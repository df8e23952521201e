// Each order on the sheet, with its spaces, its extras and its share.
import extra/data_table { Column, Width }
import ../../src/handouts { Handout }
import ../../src/shown_run { ShownRun }
import ./placed_order
import ./table_cells { DogCell }
import ./withdraw_button { WithdrawButton }
import ./wording

pub view OnSheetTable(run: ShownRun, handouts: List<Handout>, is_coordinator: Bool) {
  live shows_limits = is_coordinator and run.lines.any(order => order.limit is not none)

  // The other columns make room for a coordinator's, or the table would be wider than the screen.
  live count_width = if is_coordinator { some(Width(96)) } else { none }
  live columns = [
    data_table.column("card.name", "Dog", width: if @shows_limits { 230 } else { 320 }),
    data_table.column("handler", "Handler", hidden: not is_coordinator),
    data_table.column("ordered", "Ordered", width: @count_width),
    data_table.column("spaces", "Spaces", width: @count_width),
    data_table.column("printed", "Gets", width: @count_width),
    data_table.column("extra", "Extra", width: @count_width),
    data_table.column("cost", "Share"),
    data_table.column("limit", "Limit", hidden: not @shows_limits, numeric: true),
    Column {
      ..data_table.actions_column("Remove", width: 110),
      hidden: not is_coordinator or run.closed_at is not none,
    },
  ]
  live table = data_table.table(run.lines, order => order.dog_id, @columns, is_paged: false)

  <data_table.Table
    table={@table}
    label="Every dog's order"
    id="lines"
    empty={if run.waiting_count == 0 { "No orders yet." } else { "Nobody is on the sheet." }}
  >
    view cell(order, field) {
      match field {
        "card.name" => <DogCell card={order.card} is_mine={order.is_mine}/>
        "cost" => "{wording.money(order.cost)}"
        "limit" => "{wording.limit(order.limit)}"
        "actions" => <WithdrawButton
          run_id={run.id}
          order={placed_order.on_sheet(order, run.details)}
          verb="Remove"
          placed_by={placed_by(order.dog_id, handouts)}
        />
        else => "{@table.cell_text(order, field)}"
      }
    }
  </data_table.Table>
}

fn placed_by(dog_id: Str, handouts: [Handout]) -> Text? {
  handout = try handouts.first_where(it => it.dog_ids.has(dog_id))
  wording.who(handout.handler, handout.email)
}
