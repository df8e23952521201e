// Sending calls at the same moment.
import tasks
import server/scenarios { Call, Reply, wait }

// Sends the calls together, and returns their replies. A simulation of a whole server only tries
// about ten orders, so this runs one for each call that may be late, and for each lag. The short
// lags overlap the calls, and the longest makes sure that each comes last in some runs.
pub fn race(calls: [Call]) -> List<Reply> {
  (late, lag) = (each(0..calls.size), each(0ms, 1ms, 2ms, 3ms, 5ms, 8ms, 13ms, 1s))
  simulate(only: [], () => tasks.map_index(calls.size, i => {
    if i == late { wait(lag) }
    calls[i].send()
  }))
}

// Races the calls, expects all but one to be refused, and returns that one's position.
pub fn only_winner(calls: [Call]) -> Int {
  statuses = race(calls).map(reply => reply.status())
  expect statuses.count(status => 400 <= status < 500) == calls.size - 1
  statuses.find(200) else panic("one of the calls has to be saved")
}
