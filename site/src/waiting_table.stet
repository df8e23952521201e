// The coordinator's list of the orders that wait, in line.
import tab
import extra/data_table
import ../../src/contacts { Contact }
import ../../src/shown_run { ShownRun }
import ./asking { keep_asking }
import ./placed_order
import ./table_cells { DogCell, HandlerCell }
import ./withdraw_button { WithdrawButton }
import ./wording

pub view WaitingTable(run: ShownRun) {
  var contacts: List<Contact> = []
  live columns = [
    data_table.column("card.name", "Dog", sortable: false, width: 240),
    data_table.column("handler", "Handler", sortable: false, width: 260, cell_class: "wrap"),
    data_table.column("ordered", "Ordered", sortable: false),
    data_table.column("limit", "Limit", sortable: false, numeric: true),
    data_table.column("reason", "Reason", sortable: false),
    data_table.actions_column("Remove", width: 110),
  ]
  live table = data_table.table(run.waiting, order => order.dog_id, @columns, is_paged: false)

  task ask {
    run while tab.visible
    restart on run

    await keep_asking(() => { @contacts = await Server.contacts.list(run.id) })
  }

  <data_table.Table table={@table} label="Waiting orders" id="waiting">
    view cell(order, field) {
      name = order.handler else ""
      email = @contacts.first_where(it => it.dog_id == order.dog_id)?.email
      match field {
        "card.name" => <DogCell card={order.card} is_mine={order.is_mine}/>
        "handler" => <HandlerCell name={name} email={email else ""}/>
        "limit" => "{wording.limit(order.limit)}"
        "reason" => "{if order.reason is :limit { "Its limit" } else { "Full sheet" }}"
        // Nobody is asked about removing an order without being told whose it is.
        "actions" => if email is some(address) {
          <WithdrawButton
            run_id={run.id}
            order={placed_order.waiting(order)}
            verb="Remove"
            placed_by={wording.who(name, address)}
          />
        }
        else => "{@table.cell_text(order, field)}"
      }
    }
  </data_table.Table>
}
