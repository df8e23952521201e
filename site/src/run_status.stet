// A badge that says whether a run is taking orders, and until when.
import locale
import ../../src/shown_run { ShownRun }

pub view RunStatus(run: ShownRun) {
  var today = locale.local_date(Clock.now())

  if run.closed_at is some(moment) {
    <span class="badge">"Closed {locale.moment_date(moment)}"</span>
  } else if run.details.order_by is some(day) {
    if @today is some(today) and day < today {
      <span class="badge warning">"Still open, but orders were due {locale.date(day)}"</span>
    } else {
      <span class="badge success">"Open, order by {locale.date(day)}"</span>
    }
  } else {
    <span class="badge success">"Open for orders"</span>
  }
}
