// A badge that says whether a run is taking orders, and until when.
import locale
import ../../share/run_details { RunDetails }

pub view RunStatus(details: RunDetails) {
  var today = locale.local_date(Clock.now())

  if details.order_by is some(day) {
    if @today is some(today) and day < today {
      <span class="badge warning">"Still open, but orders were due {locale.date(day)}"</span>
    } else {
      <span class="badge success">"Open, order by {locale.date(day)}"</span>
    }
  } else {
    <span class="badge success">"Open for orders"</span>
  }
}
