// What the server saves, and the rules that it follows. Rows are held in memory, and each change is
// synced to a log on disk before the reply is sent.
import server/members
import server/private_rows { Private }
import server/saved_state
import server/store
import ../share/cards { Card }
import ../share/costs { Money }
import ../share/planning { Plan, Quantity }
import ../share/run_details { RunDetails }
import ./roles { Role }

// A form shows the message that follows each `where`.
pub type UserName = Text
  where not it.is_blank() and it.char_count() <= 100, "Enter a name of up to 100 characters."

pub data Dog { handler_id: Text, card: Card }

pub data DogIndexes { handler: store.Index<Text> }

pub DogIndexes is store.Indexes<Text, Dog> {
  fn add_keys(edit self, _id: Text, dog: Dog) { @handler.add(dog.handler_id) }
}

// An order has its own copy of the dog's card, so that a run's row holds all that's printed.
pub data Order { dog_id: Text, handler_id: Text, card: Card, quantity: Quantity }

// The plan and each order's share of the bill are saved, so that even a later version of the app
// shows a closed run as it was printed.
pub data Closing { at: Moment, plan: Plan, shares: List<Money> }
  where shares.size == plan.spaces.size

// The orders are in the order that they were placed.
pub data Run { details: RunDetails, orders: List<Order> = [], closing: Closing? = none }
  where orders.size <= details.capacity and (closing?.shares.size else orders.size) == orders.size

pub fn Run.quantities(self) -> List<Quantity> { @orders.map(order => order.quantity) }

// The plan, and each order's share of the bill. Until the run is closed, they follow its orders.
pub fn Run.outcome(self) -> (Plan, List<Money>) {
  if @closing is some(closing) { return (closing.plan, closing.shares) }
  plan = planning.best_plan(@quantities(), @details.capacity)
  shares = costs.split(costs.bill(@details.price, plan.sheets), @quantities())
  (plan, shares)
}

pub fn Run.position_of(self, dog_id: Str) -> Size? {
  @orders.find_where(order => order.dog_id == dog_id)
}

pub fn Run.handler_of(self, dog_id: Str) -> Text? {
  @orders.first_where(order => order.dog_id == dog_id)?.handler_id
}

// Everyone who has an order, once each.
pub fn Run.handler_ids(self) -> Set<Text> { Set.of(@orders.map(order => order.handler_id)) }

// How far a handler has got with a closed run.
pub data Progress { is_paid: Bool = false, is_collected: Bool = false }

pub type State {
  // By user id. Show these to others, and not email addresses.
  pub names: store.Table<Text, UserName> = store.Table(),
  pub dogs: store.Table<Text, Dog, store.InMemory, DogIndexes> = store.Table(),  // by id
  pub runs: store.Table<Text, Run> = store.Table(),  // by id, which puts the oldest first

  // By run and handler, who owns the row. There's none until a coordinator ticks something.
  pub progress: store.Table<(Text, Text), Private<Progress>> = store.Table(),
}

pub State is store.Tables

pub const database = saved_state.Database<State>.new()

// Users sign in with an email address that they've shown is theirs. Their session is in a cookie.
pub const store_options: saved_state.Options = saved_state.Options {
  members: members.Options {
    token_transport: :cookie,
    names: :confirmed_emails,
    // So that an admin who leaves can be removed by another. Any admin can then demote or disable
    // the rest.
    top_role: Role.admin.rank(),
  },
}

pub State is saved_state.Stored {
  keeps_members = true
  keeps_jobs = true
  staff_role = Role.coordinator.rank()  // The lowest rank for an export that takes `Staff`.

  // This runs after every change, whichever mutation, job or sign-up made it. If a rule is broken,
  // nothing is saved. state.tests breaks each one on purpose.
  fn rules(before: State, after: State, edit tx: saved_state.Tx) {
    State { names, dogs, runs, progress } = after
    is_coordinator = tx.role >= Role.coordinator.rank()

    only_own_name = names.all_changes(before.names, (member_id, _, _) => member_id == tx.user_id)
    tx.guard_rule("only a coordinator can set someone else's name", only_own_name or is_coordinator)

    only_own_dogs = dogs.all_old_rows(before.dogs, dog => dog.handler_id == tx.user_id)
      and dogs.all_new_values(before.dogs, dog => dog.handler_id, id => id == tx.user_id)
    kept_own_dogs = tx.keeps_rule("only its handler can add, edit or remove a dog", only_own_dogs)
    proved require kept_own_dogs

    same_terms = runs.all_changes(before.runs, (_, old_run, new_run) => {
      old_run?.details == new_run?.details and old_run?.closing == new_run?.closing
    })

    kept_terms = tx.keeps_rule(
      "only a coordinator can open, edit, close or delete a run",
      same_terms or is_coordinator,
    )
    proved require kept_terms

    only_open_runs = runs.all_old_rows(before.runs, run => run.closing is none)
    kept_closed = tx.keeps_rule("a closed run never changes", only_open_runs)
    proved require kept_closed

    closes_well = runs.all_changes(before.runs, (_, _, new_run) => {
      run = new_run else return true
      closing = run.closing else return true
      closing.plan.is_best_for(run.quantities(), run.details.capacity)
        and closing.shares.sum(share => share.units)
          == run.details.price.units * closing.plan.sheets
    })

    kept_closes_well = tx.keeps_rule(
      "a run closes with every order filled on the fewest sheets, and its bill covered exactly",
      closes_well,
    )
    proved require kept_closes_well

    only_own_orders = runs.all_changes(before.runs, (_, old_run, new_run) => {
      orders_in(new_run).all(order => {
        orders_in(old_run).has(order)
          or (order.handler_id == tx.user_id and dogs.get(order.dog_id)?.handler_id == tx.user_id)
      })
    })

    kept_own_orders =
      tx.keeps_rule("only a dog's handler can place or change its order", only_own_orders)
    proved require kept_own_orders

    others_stay = runs.all_changes(before.runs, (_, old_run, new_run) => {
      orders_in(old_run)
        .all(order => order.handler_id == tx.user_id or orders_in(new_run).has(order))
    })

    kept_others = tx.keeps_rule(
      "only a coordinator can remove someone else's order",
      others_stay or is_coordinator,
    )
    proved require kept_others

    one_order_each = runs.all_changes(before.runs, (_, _, new_run) => {
      orders = orders_in(new_run)
      Set.of(orders.map(order => order.dog_id)).size == orders.size
    })

    tx.guard_rule("a dog has at most one order in a run", one_order_each)

    settles_closed_runs = progress.all_changes(before.progress, (key, _, _) => {
      is_coordinator and runs.get(key.0)?.closing is not none
    })

    kept_progress = tx.keeps_rule(
      "only a coordinator records payments and pickups, and only for a closed run",
      settles_closed_runs,
    )
    proved require kept_progress
  }
}

fn orders_in(run: Run?) -> List<Order> { run?.orders else [] }
