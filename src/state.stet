// What the server saves. Rows are held in memory, and each change is
// synced to a log on disk before the reply is sent.
import server/members
import server/private_rows { Private }
import server/saved_state
import server/store
import ../share/cards { Card }
import ./invariants
import ./naming
import ./roles { Role }
import ./rules
import ./saved_run { Run }

// A form shows the message that follows each `where`.
pub type UserName = Text
  where not it.is_blank() and it.char_count() <= 100, "Enter a name of up to 100 characters."

// Anyone may join, and nobody else can remove their dogs, so this keeps one account from filling
// the server. It's more dogs than the largest sheet has spaces.
pub const max_dogs_per_handler = 250

pub data Dog { handler_id: Text, card: Card }

pub data DogIndexes { handler: store.Index<Text> }

pub DogIndexes is store.Indexes<Text, Dog> {
  fn add_keys(edit self, _id: Text, dog: Dog) { @handler.add(dog.handler_id) }
}

pub data InviterIndexes { sender: store.Index<Text> }

pub InviterIndexes is store.Indexes<Text, Text> {
  fn add_keys(edit self, _invitee_id: Text, sender_id: Text) { @sender.add(sender_id) }
}

// How far a handler has got with a closed run.
pub data Progress { is_paid: Bool = false, is_collected: Bool = false }

pub type State {
  // By user id. Two may be the same, so coordinators are shown email addresses too.
  pub names: store.Table<Text, UserName> = store.Table(),
  pub dogs: store.Table<Text, Dog, store.InMemory, DogIndexes> = store.Table(),  // by id
  pub runs: store.Table<Text, Run> = store.Table(),  // by id, which puts the oldest first

  // By run and handler, who owns the row. There's none until a coordinator ticks something.
  pub progress: store.Table<(Text, Text), Private<Progress>> = store.Table(),

  // The id of whoever an invitation belongs to, by the invitee's id, until it's accepted. There's
  // no row for one that was sent before these were recorded.
  pub inviters: store.Table<Text, Text, store.InMemory, InviterIndexes> = store.Table(),
}

pub State is store.Tables

pub const database = saved_state.Database<State>.new()

// Users sign in with an email address that they've shown is theirs. Their session is in a cookie.
pub const store_options: saved_state.Options = saved_state.Options {
  members: members.Options {
    token_transport: :cookie,
    names: :confirmed_emails,
    // So that an admin who leaves can be removed by another. Any admin can then demote or disable
    // the rest.
    top_role: Role.admin.rank(),
  },
  // Each save's reply stays in memory for a day, so this limits an account's saves in that time.
  // Adding and ordering for 200 dogs, and then ticking off 200 handlers, takes 800.
  max_idempotency_keys_per_caller: 5_000,
}

pub State is saved_state.Stored {
  keeps_members = true
  keeps_jobs = true
  staff_role = Role.coordinator.rank()  // The lowest rank for an export that takes `Staff`.

  // This runs after every change, whichever mutation, job or sign-up made it. If a rule is broken,
  // nothing is saved. A `proved require` also shows that no mutation can break its rule, even one
  // that's added later. state.tests breaks each rule on purpose.
  fn rules(before: State, after: State, edit tx: saved_state.Tx) {
    // A new table won't compile until it's listed here, as a reminder to give it rules.
    State { names: _, dogs: _, runs: _, progress: _, inviters: _ } = after
    is_coordinator = tx.role >= Role.coordinator.rank()

    kept_names = tx.keeps_rule(
      "only a coordinator can set someone else's name",
      is_coordinator or rules.only_own_name(before, after, tx.user_id),
    )
    proved require kept_names

    kept_dogs = tx.keeps_rule(
      "only its handler can add, edit or remove a dog",
      rules.only_own_dogs(before, after, tx.user_id),
    )
    proved require kept_dogs

    kept_dog_limit =
      tx.keeps_rule("nobody adds a dog past their limit", rules.dogs_within_limit(before, after))
    proved require kept_dog_limit

    kept_runs = tx.keeps_rule(
      "only a coordinator can open, edit, close or delete a run",
      is_coordinator or rules.same_runs(before, after),
    )
    proved require kept_runs

    kept_closed = tx.keeps_rule("a closed run never changes", rules.only_open_runs(before, after))
    proved require kept_closed

    kept_ordered =
      tx.keeps_rule("a run with orders is never deleted", rules.only_empty_runs_go(before, after))
    proved require kept_ordered

    kept_plan = tx.keeps_rule("a run closes with the best plan", rules.closes_well(before, after))
    proved require kept_plan

    kept_shares = tx.keeps_rule("a run closes with fair shares", rules.closes_fairly(before, after))
    proved require kept_shares

    kept_limits = tx.keeps_rule(
      "nobody is charged more than their limit",
      rules.closes_within_limits(before, after),
    )
    proved require kept_limits

    // Telling a waiting order from one on the sheet rests on each dog having just one.
    kept_own_orders = rules.only_own_orders(before, after, tx.user_id)
    tx.guard_rule(
      "only a dog's handler can place or change its order, unless a closing moves it",
      kept_own_orders,
    )
    if not tx.skips_proof {
      proved require if invariants.hold(before) { kept_own_orders }
    }

    kept_others_orders = tx.keeps_rule(
      "only a coordinator can remove someone else's order",
      is_coordinator or rules.others_orders_stay(before, after, tx.user_id),
    )
    proved require kept_others_orders

    kept_progress = tx.keeps_rule(
      "only a coordinator records payments and pickups, and only for a closed run",
      rules.settles_properly(before, after, is_coordinator),
    )
    proved require kept_progress

    kept_payers = tx.keeps_rule(
      "a payment or a pickup belongs to a handler who ordered",
      rules.settles_with_handlers(before, after),
    )
    proved require kept_payers

    kept_inviters = tx.keeps_rule(
      "an invitation only passes to the coordinator who is changing it",
      rules.only_takes_invitations(before, after, tx.user_id, is_coordinator),
    )
    proved require kept_inviters

    // Such an invitation should have been withdrawn already. This is for code that forgets to.
    tx.guard_rule(
      "nobody gets in by an invitation that its owner could no longer send",
      rules.is_still_invited(before, tx.members, tx.user_id),
    )

    tx.guard_rule(
      "a new name can be seen",
      rules.all_new_names(before, after, naming.is_visible),
      message: naming.cannot_be_seen,
    )

    tx.guard_rule(
      "a new name can be printed",
      rules.all_new_names(before, after, naming.is_printable),
      message: naming.cannot_be_printed,
    )

    // No mutation can break the invariants below.
    if not tx.skips_proof {
      proved require if invariants.hold(before) { invariants.hold(after) }
    }
  }

  // These are true of all the rows. They're checked after every change, and when a new release
  // starts on saved data.
  fn invariants(before: State, after: State, edit checks: saved_state.Checks) {
    checks.guard_rule(
      "a line has at most 300 orders, and a closed run no more dogs than spaces",
      invariants.orders_fit(before, after),
    )
    checks.guard_rule(
      "a dog has at most one order in a run",
      invariants.one_order_each(before, after),
    )

    checks.guard_rule(
      "an open run's order has its dog's handler and current card",
      invariants.open_orders_follow_dogs(before, after),
    )

    // A start compares the saved rows with an empty State.
    checks.guard_rule(
      "every saved run is sound",
      before.runs.size() > 0 or invariants.hold_for_every_run(after),
    )
    proved require if invariants.hold(before) and checks.have_passed() { invariants.hold(after) }
  }
}
