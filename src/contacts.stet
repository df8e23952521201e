// The email addresses in a coordinator's waiting list. They aren't in the run's own reply, since a
// query that takes the State can't read accounts.
import server/backend { Staff }
import ./access
import ./account
import ./state { database }

pub data Contact { dog_id: Text, email: Text }

// This covers the whole line, so an address is already on the page when its order leaves the sheet.
export query list(_: Staff, run_id: Text) -> List<Contact> {
  // The accounts are read second, so that they include everyone who has ordered.
  run = access.run(database.state(), run_id)
  accounts = database.members()
  run.orders.map(order => Contact {
    dog_id: order.dog_id,
    email: account.email_of(accounts, order.handler_id),
  })
}
