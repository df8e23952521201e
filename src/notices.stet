// Mail that tells a handler what a coordinator has done to their order. It's queued in the same
// change, so a crash can't lose it.
import error
import json { Json }
import smtp
import server/backend { Tx }
import server/jobs
import server/mail
import ./mail_settings { Mailer }
import ./saved_run { Order, Run }
import ./state { database }

data Notice { handler_id: Text, run_id: Text, subject: Text, text: Text }
Notice is Json { is_saved = true }

data Notices {}

Notices is jobs.Queue {
  name = "notices"
  Value = Notice
}

pub fn run_closed(edit tx: Tx, run_id: Str, run: Run) {
  for handler_id in run.handler_ids() {
    subject = "Your cards from {run.details.title}"
    Notices {}.add(edit tx, handler_id, Notice {
      handler_id,
      run_id,
      subject,
      text: receipt(run, handler_id),
    })
  }
}

fn receipt(run: Run, handler_id: Str) -> Text {
  (plan, shares) = run.outcome()
  var text = "{run.details.title} has closed, and is going to the printer.\n\n"
  for i, order in run.orders {
    if order.handler_id != handler_id { continue }
    printed = plan.spaces[i] * plan.sheets
    text.add(
      "{order.card.name} gets {printed} ({printed - order.quantity} extra) for ${shares[i]}.\n"
    )
  }

  if not run.details.note.is_blank() { text.add("\n{run.details.note}\n") }
  text
}

pub fn order_removed(edit tx: Tx, run_id: Str, run: Run, order: Order) {
  Notices {}.add(edit tx, order.handler_id, Notice {
    handler_id: order.handler_id,
    run_id,
    subject: "An order of yours was removed",
    text: "A coordinator has removed {order.card.name}'s order from {run.details.title}.\n",
  })
}

// Runs until the server stops. account_mail.stet logs what's wrong with the settings.
pub fn send_queued() {
  mailer = mail_settings.mailer() catch _ { return }
  site_url = mail_settings.site_url() catch _ { return }
  Notices {}.run_calls(database, :one_peer, job => send(mailer, site_url, job))
}

fn send(mailer: Mailer, site_url: Href, job: jobs.Job<Notice>) {
  notice = job.value
  handler = database.members().get(notice.handler_id)
    else fail jobs.give_up(error.other("the handler's account is missing"))
  if handler.disabled { return }
  address = smtp.Address.parse_international(handler.name)
    else fail jobs.give_up(error.other("the handler's address isn't valid"))
  link: Href = "{site_url}/runs/{notice.run_id}"
  message = smtp.Mail {
    sender: smtp.Mailbox { name: "Card Run", address: mailer.sender },
    to: [smtp.Mailbox { name: "", address }],
    subject: notice.subject,
    text: "{notice.text}\n{link}\n",
  }

  jobs.require_sent(mail.try_send_smtp(mailer.relay, job.idempotency_key, message))
}
