// The coordinator's list of handlers. Once a run is closed, it's where they tick off who has paid
// and who has their cards.
import extra/data_table
import ../../src/handouts { Handout }
import ./table_cells { HandlerCell }
import ./wording

pub view HandoutsTable(handouts: List<Handout>, is_closed: Bool) {
  live columns = [
    data_table.column("handler", "Handler", width: 260, cell_class: "wrap"),
    data_table.column("dogs", "Dogs", width: 220, cell_class: "wrap"),
    data_table.column("printed", "Gets"),
    data_table.column("extra", "Extra"),
    data_table.column("share", "Share"),
    data_table.column("is_paid", "Paid", hidden: not is_closed),
    data_table.column("is_collected", "Has cards", hidden: not is_closed),
  ]
  live table = data_table.table(handouts, it => it.id.handler_id, @columns, is_paged: false)

  if is_closed { <p class="muted">{summary(handouts)}</p> }
  <data_table.Table table={@table} label="By handler" id="handouts">
    view cell(handout, field) {
      match field {
        "handler" => <HandlerCell name={handout.handler} email={handout.email}/>
        "share" => "{wording.money(handout.share)}"
        // A box follows any save that's under way. So a tick shows at once, and goes back if it
        // can't be saved.
        "is_paid" => <TickBox
          handout={handout}
          what="has paid"
          is_ticked={Server.handouts.set_paid.pending_for(handout.id)?.is_paid else handout.is_paid}
          on.tick={Server.handouts.set_paid(handout.id, value)}
        />
        "is_collected" => <TickBox
          handout={handout}
          what="has their cards"
          is_ticked={
            Server.handouts.set_collected.pending_for(handout.id)?.is_collected
              else handout.is_collected
          }
          on.tick={Server.handouts.set_collected(handout.id, value)}
        />
        else => "{@table.cell_text(handout, field)}"
      }
    }
  </data_table.Table>
}

fn summary(handouts: [Handout]) -> Text {
  paid = handouts.filter(it => it.is_paid).sum(it => it.share)
  owed = handouts.filter(it => not it.is_paid).sum(it => it.share)
  collected = handouts.count(it => it.is_collected)
  "{wording.money(paid)} paid, and {wording.money(owed)} still owed. Cards handed to {collected} of {handouts.size}."
}

view TickBox(handout: Handout, what: Str, is_ticked: Bool, on.tick: Bool) {
  <input
    type="checkbox"
    aria-label="{wording.who(handout.handler, handout.email)} {what}"
    checked={is_ticked}
    on.change={on.tick(checked)}
  />
}
