// What several screens work out from a run.
import ../../share/waiting { max_orders }
import ../../src/shown_run { ShownOrder, ShownRun }

pub fn mine_on_sheet(run: ShownRun) -> List<ShownOrder> { run.lines.filter(order => order.is_mine) }

// How many more dogs the sheet could take.
pub fn room_on_sheet(run: ShownRun) -> Int { run.details.capacity - run.lines.size }

// Whether a new order would be refused. A full sheet only makes one wait.
pub fn is_line_full(run: ShownRun) -> Bool { run.lines.size + run.waiting_count >= max_orders }
