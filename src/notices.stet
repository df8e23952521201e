// Mail that tells a handler what someone else has done to their order. It's queued in the same
// change, so a crash can't lose it.
import error
import json { Json }
import smtp
import server/backend { Tx }
import server/jobs
import server/mail
import ../share/waiting { Reason }
import ./mail_settings { Mailer }
import ./saved_run { Order, Outcome, Run, handlers_of }
import ./state { database }

data Notice { handler_id: Text, run_id: Text, subject: Text, text: Text }
Notice is Json { is_saved = true }

data Notices {}

Notices is jobs.Queue {
  name = "notices"
  Value = Notice
}

// What became of an order that was waiting when its run closed. A case holds the next run's title.
pub type Fate = ended | moved(Text) | already_in(Text)

fn Fate.news(self) -> Text {
  match self {
    :ended => "You owe nothing for it."
    :moved(title) => "It has moved to {title}, at the end of the line."
    :already_in(title) =>
      "You owe nothing for it, and the order that's already in {title} was kept."
  }
}

// Each handler gets one mail, about their orders on the sheet and those that were waiting.
pub fn run_closed(edit tx: Tx, run_id: Str, run: Run, fates: [(Order, Fate)]) {
  (title, outcome) = (run.details.title, run.outcome())
  for handler_id in handlers_of(run.orders + fates.map(it => it.0)) {
    gets_cards = run.orders.any(order => order.handler_id == handler_id)
    var text = "{title} has closed, and is going to the printer.\n\n"
    text.add(receipt(outcome, handler_id, run.details.has_shipping()))
    for (order, fate) in fates {
      if order.handler_id != handler_id { continue }
      text.add("{order.card.name}'s order was waiting, and wasn't printed. {fate.news()}\n")
    }

    // The note is about paying and picking up.
    if gets_cards and not run.details.note.is_blank() { text.add("\n{run.details.note}\n") }
    subject = if gets_cards { "Your cards from {title}" } else { "{title} has closed" }
    Notices {}.add(edit tx, handler_id, Notice { handler_id, run_id, subject, text })
  }
}

fn receipt(outcome: Outcome, handler_id: Str, has_shipping: Bool) -> Text {
  var text = ""
  for i, order in outcome.on_sheet {
    if order.handler_id != handler_id { continue }
    (printed, share) = (outcome.printed(i), outcome.shares[i])
    text.add("{order.card.name} gets {printed} ({printed - order.quantity} extra) for ${share}")
    if has_shipping { text.add(", of which ${outcome.shipping[i]} is shipping") }
    text.add(".\n")
  }

  text
}

pub fn order_removed(edit tx: Tx, run_id: Str, run: Run, order: Order) {
  Notices {}.add(edit tx, order.handler_id, Notice {
    handler_id: order.handler_id,
    run_id,
    subject: "An order of yours was removed",
    text: "A coordinator has removed {order.card.name}'s order from {run.details.title}.\n",
  })
}

pub fn order_taken_off(edit tx: Tx, run_id: Str, title: Str, order: Order, reason: Reason) {
  Notices {}.add(edit tx, order.handler_id, Notice {
    handler_id: order.handler_id,
    run_id,
    subject: "An order of yours is waiting",
    text: """
      {title} has changed, and {order.card.name}'s order is now waiting {reason.explanation()}.

      While it waits, it gets no cards and costs nothing. It keeps its place in line, and goes back on the sheet if it can. You won't get this mail again for that order, so check the run before it closes.

      """,
  })
}

// Runs until the server stops. account_mail.stet logs what's wrong with the settings.
pub fn send_queued() {
  mailer = mail_settings.mailer() catch _ { return }
  site_url = mail_settings.site_url() catch _ { return }
  Notices {}.run_calls(database, :one_peer, job => send(mailer, site_url, job))
}

fn send(mailer: Mailer, site_url: Href, job: jobs.Job<Notice>) {
  notice = job.value
  handler = database.members().get(notice.handler_id)
    else fail jobs.give_up(error.other("the handler's account is missing"))
  if handler.disabled { return }
  address = smtp.Address.parse_international(handler.name)
    else fail jobs.give_up(error.other("the handler's address isn't valid"))
  link: Href = "{site_url}/runs/{notice.run_id}"
  message = smtp.Mail {
    sender: smtp.Mailbox { name: "Card Run", address: mailer.sender },
    to: [smtp.Mailbox { name: "", address }],
    subject: notice.subject,
    text: "{notice.text}\n{link}\n",
  }

  jobs.require_sent(mail.try_send_smtp(mailer.relay, job.idempotency_key, message))
}
