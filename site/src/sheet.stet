// A picture of the sheet, with a card in each of its spaces.
import ../../share/cards { Card }
import ../../share/planning { Capacity }
import ../../src/shown_run { ShownRun }
import ./dog_card { DogCard }
import ./portrait { Portrait }

pub view Sheet(run: ShownRun) {
  <Spaces run={run} class="sheet">
    view space(card) { <DogCard card={card}/> }
  </Spaces>
}

// At this size a card's words couldn't be read, so each has only its portrait.
pub view SheetThumbnail(run: ShownRun) {
  <Spaces run={run} class="sheet thumbnail" aria-hidden="true">
    view space(card) {
      <div class="small-card color-{card.color.name}"><Portrait card={card}/></div>
    }
  </Spaces>
}

view Spaces(run: ShownRun, space: view(Card), ...div) {
  live columns = columns_for(run.details.capacity)

  <div style.--columns="{@columns}" style.--rows="{run.details.capacity.ceil_div(@columns)}" ...>
    for order in run.lines {
      for _ in 0..order.spaces { space(order.card) }
    }
    if run.lines.is_empty() {
      for _ in 0..run.details.capacity { <div class="free-space"></div> }
    }
  </div>
}

// Upright cards on a sheet that's wider than it's tall. Rows come out even wherever that's possible
// without making the sheet a long strip.
fn columns_for(capacity: Capacity) -> Int {
  var fewest = 1
  while fewest * fewest < capacity { fewest += 1 }
  for columns in fewest..=fewest * 3 / 2 + 1 {
    if capacity % columns == 0 and columns * columns > capacity { return columns }
  }

  fewest
}

expect [1, 2, 4, 8, 9, 10, 12, 13, 18, 21, 24, 200].map(n => columns_for(Capacity(n)))
  == [1, 2, 4, 4, 3, 5, 4, 4, 6, 7, 6, 20]
