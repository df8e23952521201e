// Stet won't send a form while a query that isn't awaited is loading, wherever that is on the
// screen. So a query that the screen can't await goes in a task, which calls this.
import calls { CallError }

// Runs `ask` now and every two seconds, since a task's query doesn't follow changes by itself. A
// failure is left to the next try, and the layout is what tells of an outage.
pub fn keep_asking(ask: fn() fails CallError) {
  loop {
    await ask() catch _ {}
    await sleep(2s)
  }
}
