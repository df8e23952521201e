// What the server saves. Rows are held in memory, and each change is
// synced to a log on disk before the reply is sent.
import server/members
import server/private_rows { Private }
import server/saved_state
import server/store
import ../share/cards { Card }
import ./invariants
import ./roles { Role }
import ./rules
import ./saved_run { Run }

// A form shows the message that follows each `where`.
pub type UserName = Text
  where not it.is_blank() and it.char_count() <= 100, "Enter a name of up to 100 characters."

// Anyone may join, and nobody else can remove their dogs, so this keeps one account from filling
// the server. It's more dogs than the largest sheet has spaces.
pub const max_dogs_per_handler = 250

pub data Dog { handler_id: Text, card: Card }

pub data DogIndexes { handler: store.Index<Text> }

pub DogIndexes is store.Indexes<Text, Dog> {
  fn add_keys(edit self, _id: Text, dog: Dog) { @handler.add(dog.handler_id) }
}

pub data InviterIndexes { sender: store.Index<Text> }

pub InviterIndexes is store.Indexes<Text, Text> {
  fn add_keys(edit self, _invitee_id: Text, sender_id: Text) { @sender.add(sender_id) }
}

// How far a handler has got with a closed run.
pub data Progress { is_paid: Bool = false, is_collected: Bool = false }

pub type State {
  // By user id. Two may be the same, so coordinators are shown email addresses too.
  pub names: store.Table<Text, UserName> = store.Table(),
  pub dogs: store.Table<Text, Dog, store.InMemory, DogIndexes> = store.Table(),  // by id
  pub runs: store.Table<Text, Run> = store.Table(),  // by id, which puts the oldest first

  // By run and handler, who owns the row. There's none until a coordinator ticks something.
  pub progress: store.Table<(Text, Text), Private<Progress>> = store.Table(),

  // The id of whoever an invitation belongs to, by the invitee's id, until it's accepted. There's
  // no row for one that was sent before these were recorded.
  pub inviters: store.Table<Text, Text, store.InMemory, InviterIndexes> = store.Table(),
}

pub State is store.Tables

pub const database = saved_state.Database<State>.new()

// Users sign in with an email address that they've shown is theirs. Their session is in a cookie.
pub const store_options: saved_state.Options = saved_state.Options {
  members: members.Options {
    token_transport: :cookie,
    names: :confirmed_emails,
    // So that an admin who leaves can be removed by another. Any admin can then demote or disable
    // the rest.
    top_role: Role.admin.rank(),
  },
  // Each save's reply stays in memory for a day, so this limits an account's saves in that time.
  // Adding and ordering for 200 dogs, and then ticking off 200 handlers, takes 800.
  max_idempotency_keys_per_caller: 5_000,
}

pub State is saved_state.Stored {
  keeps_members = true
  keeps_jobs = true
  staff_role = Role.coordinator.rank()  // The lowest rank for an export that takes `Staff`.

  // This runs after every change, whichever mutation, job or sign-up made it. If a rule is broken,
  // nothing is saved. rules.stet has the rules, and state.tests breaks each one on purpose.
  fn rules(before: State, after: State, edit tx: saved_state.Tx) {
    // A new table won't compile until it's listed here, as a reminder to give it rules.
    State { names: _, dogs: _, runs: _, progress: _, inviters: _ } = after

    // These are proved too: no mutation can break one, even a mutation that's added later.
    rules.keep_people(before, after, edit tx)
    rules.keep_dogs(before, after, edit tx)
    rules.keep_runs(before, after, edit tx)
    rules.keep_closings(before, after, edit tx)
    rules.keep_orders(before, after, edit tx)
    rules.keep_progress(before, after, edit tx)

    // These are only checked as the change is saved.
    rules.guard_acceptance(before, edit tx)
    rules.guard_new_names(before, after, edit tx)

    // No mutation can break the invariants below.
    proved require if invariants.hold(before) { invariants.hold(after) }
  }

  // These are true of all the rows. They're checked after every change, and when a new release
  // starts on saved data.
  fn invariants(before: State, after: State, edit checks: saved_state.Checks) {
    checks.guard_rule(
      "a line has at most 300 orders, and a closed run no more dogs than spaces",
      invariants.orders_fit(before, after),
    )
    checks.guard_rule(
      "a dog has at most one order in a run",
      invariants.one_order_each(before, after),
    )

    checks.guard_rule(
      "an open run's order has its dog's handler and current card",
      invariants.open_orders_follow_dogs(before, after),
    )

    // A start compares the saved rows with an empty State.
    checks.guard_rule(
      "every saved run is sound",
      before.runs.size() > 0 or invariants.hold_for_every_run(after),
    )
    proved require if invariants.hold(before) and checks.have_passed() { invariants.hold(after) }
  }
}
