// A run's shipping charge, from the coordinator's form to the closing mail.
import calls { Edit, Seen }
import test_tabs { BrowserTab, css }
import server/scenarios { TestClient, checkpoint, kill, start, wait }
import ../share/cards { Card }
import ../share/costs { Shipping }
import ../share/planning { Plan }
import ../share/run_details { RunDetails }
import ./main { play }
import ./orders
import ./runs
import ./saved_run { Closing, Order, Run }
import ./helpers/accounts { invited, joined, signed_in }
import ./helpers/inbox { closing_news, news_for }
import ./helpers/races { only_winner }
import ./helpers/read_back { figures, line_of, rows }
import ./helpers/set_up { add_dog, close_run, edit_run, open_run, order_for, terms }

with scenarios, test_tabs

// The bill, and then what each order on the sheet pays, with its shipping in brackets.
fn bill_of(viewer: TestClient, run_id: Str) -> Text {
  run = viewer.send(Server.runs.one(run_id))
  shares = run.lines.map(order => "{order.card.name} ${order.cost} [{order.shipping}]")
  "${run.bill}: {shares.join(", ")}"
}

fn mentions_shipping(tab: BrowserTab) -> Bool { tab.screen().lower_ascii().contains("ship") }

test "shipping is split evenly on top of the printing, and isn't mentioned once it's cleared" {
  set_time_limit(2m)
  play(() => {
    (admin, ann) = (signed_in("admin"), joined("ann"))
    (run, _) = (open_run(admin, 4, price: 2, shipping: 10), add_dog(ann, "A"))
    tab = ann.open_tab("/runs/{run}")
    expect tab.is_visible("4 cards to a sheet, at $2.00 a sheet, plus $10.00 of shipping")
    expect figures(tab).ends_with("| $0.00 | printing shared by cards ordered, and shipping evenly")
    expect tab.has_text(css("aside"), "the most that you'll pay for an order, shipping included.")
    tab.type("Cards for A", "100")
    expect tab.is_visible(
      "Would get 100 cards (no extra) for $60.00, of which $10.00 is shipping. The run would take 25 sheets."
    )

    tab.click("Order for A")
    _ = (order_for(joined("bo"), run, "B", 100), order_for(joined("cy"), run, "C", 100))
    expect bill_of(admin, run) == "$210.00: A $70.01 [3.34], B $70.00 [3.33], C $69.99 [3.33]"
    tab.reload()
    expect figures(tab).starts_with("100 |") and figures(tab).contains("| $210.00 |")
    expect tab.texts(css("#lines tbody td:last-child")) == ["$70.01", "$70.00", "$69.99"]
    expect tab.is_visible("Gets 200 cards (100 extra) for $70.01, of which $3.34 is shipping.")
    total = "You get 200 cards (100 extra) for $70.01, of which $3.34 is shipping."
    expect tab.is_visible(total) and ann.open_tab("/").is_visible(total)

    office = admin.open_tab("/runs/{run}/edit")
    office.type("Shipping ($, optional)", each("", "0"))
    office.click("Save run")
    expect bill_of(admin, run) == "$200.00: A $66.67 [0.00], B $66.67 [0.00], C $66.66 [0.00]"
    tab.reload()
    tab.type("Cards for A", "99")
    expect tab.has_text(css("aside output"), "Would get")
    expect not mentions_shipping(office) and not mentions_shipping(tab)
    expect not mentions_shipping(ann.open_tab("/"))
  })
}

// Ten spaces at $2.40, and $12 of shipping. Ann has A and C, and Bo has B.
fn run_of_three(admin: TestClient, ann: TestClient) -> Text {
  run = open_run(admin, 10, price: 2.40, shipping: 12)
  _ = (order_for(ann, run, "A", 500), order_for(joined("bo"), run, "B", 100))
  _ = order_for(ann, run, "C", 25)
  run
}

test "a handler with two dogs pays two parts, in every list, their receipt and their mail" {
  play(() => {
    (admin, ann) = (signed_in("admin"), joined("ann"))
    (run, since) = (run_of_three(admin, ann), checkpoint())
    expect bill_of(admin, run) == "$184.80: A $142.24 [4.00], B $31.65 [4.00], C $10.91 [4.00]"
    office = admin.open_tab("/runs/{run}")
    office.click("Close run")
    expect office.has_text(css("dialog"), "That's 72 sheets for 3 dogs, at $184.80.")
    office.click("Close for good")
    expect office.texts(css("#handouts tbody td:nth-child(5)")) == ["$153.15", "$31.65"]
    office.click("bo (bo@example.com) has paid")
    expect office.is_visible("$31.65 paid, and $153.15 still owed. Cards handed to 0 of 2.")

    tab = ann.open_tab("/runs/{run}")
    expect tab.is_visible("You get 576 cards (51 extra) for $153.15, of which $8.00 is shipping.")
    tab.visit("/")
    expect rows(tab, "closed") == ["Spring | Mar 1, 2027 | 3 | 72 | 576 | $153.15"]
    expect closing_news("ann", since) == [
      "A gets 504 (4 extra) for $142.24, of which $4.00 is shipping. | C gets 72 (47 extra) for $10.91, of which $4.00 is shipping.",
    ]
  })
}

test "two cents among three orders go to the first two, and the third is told that it has none" {
  play(() => {
    (admin, cy) = (signed_in("admin"), joined("cy"))
    (run, since) = (open_run(admin, 4, price: 0, shipping: 0.02), checkpoint())
    _ = (order_for(joined("ann"), run, "A", 100), order_for(joined("bo"), run, "B", 100))
    _ = order_for(cy, run, "C", 100)
    expect bill_of(admin, run) == "$0.02: A $0.01 [0.01], B $0.01 [0.01], C $0.00 [0.00]"
    close_run(admin, run)
    expect cy.open_tab("/runs/{run}")
      .is_visible("You get 100 cards (no extra) for $0.00, of which $0.00 is shipping.")
    expect closing_news("cy", since)
      == ["C gets 100 (0 extra) for $0.00, of which $0.00 is shipping."]
  })
}

// A row from before there were charges is read with its details' default.
test "a run that was saved with no charge, open or closed, has the figures that it had" {
  orders = ["A", "B", "C"].map(id => Order(id, "ann", Card { name: "Rex" }, terms(100, 66.67)))
  closing = Closing {
    at: Moment.epoch(),
    plan: Plan { sheets: 100, spaces: [2, 1, 1] },
    shares: [66.67, 66.67, 66.66],
  }

  details = RunDetails { title: "Spring", capacity: 4, price: 2 }
  outcome = Run { details, orders, closing: each(none, some(closing)) }.outcome()
  expect outcome.plan == closing.plan and outcome.shares == closing.shares
  expect outcome.shipping == [0, 0, 0] and not details.has_shipping()
}

// ## Waiting orders and limits

data Spring { admin: TestClient, ann: TestClient, run: Text, a: Text }

// Two spaces at $1, and $9 of shipping. A and B are on the sheet, and C waits.
fn full_spring() -> Spring {
  (admin, ann) = (signed_in("admin"), joined("ann"))
  run = open_run(admin, 2, price: 1, shipping: 9)
  a = order_for(ann, run, "A", 100)
  _ = (order_for(joined("bo"), run, "B", 100), order_for(joined("cy"), run, "C", 50))
  Spring { admin, ann, run, a }
}

test "a waiting order pays no shipping until it's on the sheet" {
  play(() => {
    Spring { admin, ann, run, a } = full_spring()
    expect line_of(admin, run) == "100 sheets: A $54.50, B $54.50, C waits (full_sheet)"
    ann.send(Server.orders.withdraw(run, a, Seen.of(100)))
    expect bill_of(admin, run) == "$109.00: B $71.17 [4.50], C $37.83 [4.50]"
  })
}

test "a moved order pays a part of its new run's shipping, and none of the old one's" {
  play(() => {
    Spring { admin, ann, run, a } = full_spring()
    summer = open_run(admin, 3, price: 1, title: "Summer", shipping: 5)
    ann.send(Server.orders.place(summer, a, terms(100)))
    office = admin.open_tab("/runs/{run}")
    office.click("Close run")
    office.type(
      "Move waiting orders to",
      "Summer (3 cards to a sheet, at $1.00 a sheet, plus $5.00 of shipping)",
    )
    office.click("Close for good")
    expect bill_of(admin, run) == "$109.00: A $54.50 [4.50], B $54.50 [4.50]"
    expect bill_of(admin, summer) == "$55.00: A $35.83 [2.50], C $19.17 [2.50]"
  })
}

test "a charge that takes an order past its limit sets it aside, and its handler is mailed" {
  play(() => {
    (admin, ann, bo) = (signed_in("admin"), joined("ann"), joined("bo"))
    (run, since) = (open_run(admin, 2, price: 1), checkpoint())
    _ = order_for(ann, run, "A", 100, limit: 55)
    b = order_for(bo, run, "B", 100)
    edit_run(admin, run, it => { it.shipping = 10 })
    expect line_of(admin, run) == "100 sheets: A $55.00, B $55.00"

    edit_run(admin, run, it => { it.shipping = 10.01 })
    expect line_of(admin, run) == "50 sheets: B $60.01, A waits (limit)"
    expect news_for("ann", since)
      == ["Spring has changed, and A's order is now waiting because of its limit."]

    // With only a waiting order, there's nothing to ship.
    bo.send(Server.orders.withdraw(run, b, Seen.of(100)))
    expect bill_of(admin, run) == "$0.00: "
  })
}

// ## Orders that can only afford the shipping together

test "an order that only waits leaves the others on the sheet, and the run can be closed" {
  play(() => {
    (admin, cy) = (signed_in("admin"), joined("cy"))
    run = open_run(admin, 4, price: 1, shipping: 10)
    _ = order_for(joined("ann"), run, "A", 100, limit: 30)
    _ = order_for(joined("bo"), run, "B", 100, limit: 30)
    (_, since) = (add_dog(cy, "C"), checkpoint())
    tab = cy.open_tab("/runs/{run}")
    tab.type("Cards for C", "1")
    tab.type("Limit ($) for C", "1")
    expect tab.is_visible("This order would wait, because of its limit.")
    tab.click("Order for C")
    expect line_of(admin, run) == "50 sheets: A $30.00, B $30.00, C waits (limit)"
    wait(1m)
    expect since.outgoing_calls("MAIL").is_empty()

    close_run(admin, run)
    expect bill_of(admin, run) == "$60.00: A $30.00 [5.00], B $30.00 [5.00]"
  })
}

test "three orders stay on the sheet, though no one or two of them could be on it alone" {
  play(() => {
    admin = signed_in("admin")
    run = open_run(admin, 6, price: 1, shipping: 12)
    _ = order_for(joined("ann"), run, "A", 100, limit: 21)
    _ = order_for(joined("bo"), run, "B", 100, limit: 21)
    _ = order_for(joined("cy"), run, "C", 100, limit: 21)
    expect bill_of(admin, run) == "$62.00: A $20.67 [4.00], B $20.67 [4.00], C $20.66 [4.00]"
    _ = order_for(joined("di"), run, "D", 1, limit: 1)
    expect line_of(admin, run) == "50 sheets: A $20.67, B $20.67, C $20.66, D waits (limit)"
  })
}

// README.md warns of this.
test "two orders that could share the sheet wait behind an earlier one that can't" {
  play(() => {
    (admin, cy) = (signed_in("admin"), joined("cy"))
    run = open_run(admin, 4, price: 1, shipping: 10)
    c = order_for(cy, run, "C", 1, limit: 1)
    _ = order_for(joined("ann"), run, "A", 100, limit: 30)
    _ = order_for(joined("bo"), run, "B", 100, limit: 30)
    expect line_of(admin, run) == "0 sheets: C waits (limit), A waits (limit), B waits (limit)"
    cy.send(Server.orders.withdraw(run, c, Seen.of(1)))
    expect line_of(admin, run) == "50 sheets: A $30.00, B $30.00"
  })
}

// ## Changing the charge

test "a closing is refused if the charge has changed, and the next one outlasts a restart" {
  play(() => {
    (admin, (cora, _)) = (signed_in("admin"), invited("cora", :coordinator))
    run = run_of_three(admin, joined("ann"))
    office = admin.open_tab("/runs/{run}")
    office.click("Close run")
    edit_run(cora, run, it => { it.shipping = 15 })
    wait(15s)
    office.click("Close for good")
    expect office.has_text(css("body"), "The run has just changed, so it's still open.")
    expect admin.send(Server.runs.one(run)).closed_at is none

    office.click("Close run")
    office.click("Close for good")
    as_closed = "$187.80: A $143.24 [5.00], B $32.65 [5.00], C $11.91 [5.00]"
    expect bill_of(admin, run) == as_closed
    expect edit_run(cora, run, it => { it.shipping = 12 }) fails e
      and e.message.contains("has been closed")
    kill()
    start([])
    expect bill_of(admin, run) == as_closed
  })
}

test "of a closing and a new charge at the same moment, just one goes through" {
  play(() => {
    Spring { admin, run, .. } = full_spring()
    seen = admin.send(Server.runs.one(run))
    raising = Edit.of(seen.details, RunDetails { ..seen.details, shipping: 15 })
    winner = only_winner([
      admin.new_call(Server.runs.close(Seen.of(seen))),
      admin.new_call(Server.runs.change(run, raising)),
    ])
    after = admin.send(Server.runs.one(run))
    expect (after.closed_at is not none, after.bill)
      == if winner == 0 { (true, 109) } else { (false, 115) }
  })
}

test "a handler can't change the charge" {
  play(() => {
    Spring { admin, ann, run, .. } = full_spring()
    expect edit_run(ann, run, it => { it.shipping = each(none, some(Shipping(1))) }) fails e
      and e.kind is :forbidden
    expect admin.send(Server.runs.one(run)).details.shipping == 9
  })
}

test "the longest words about shipping fit a phone" {
  play(() => {
    admin = signed_in("admin")
    run = open_run(admin, 200, price: 10_000, shipping: 1_000)
    _ = order_for(admin, run, "Rex", 10_000)
    tab = admin.open_tab("/")
    tab.resize(320, 800)
    for address in ["/", "/runs/{run}", "/runs/{run}/edit"] {
      tab.visit(address)
      expect mentions_shipping(tab) and not tab.overflows_horizontally(css("html"))
    }
  })
}
