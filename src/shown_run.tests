// These read back what a run's screen shows, and compare it with answers worked out by hand.
import random
import test_tabs { BrowserTab, css }
import server/scenarios
import ../share/cards { Breed, DogName, Motto }
import ./dogs
import ./main { play }
import ./orders
import ./runs
import ./helpers/accounts { joined, signed_in }
import ./helpers/read_back { cards_on_sheet, figures, rows }
import ./helpers/set_up { close_run, edit_run, open_run, order_for, team_with_orders, terms }

with scenarios, test_tabs

test "the totals, the sheet and each dog's row are right" {
  play(() => {
    team = team_with_orders()
    tab = team.bo.open_tab("/runs/{team.run}")
    expect figures(tab)
      == "20 | 200 cards in all | 180 | and 20 extra | 3 | room for 7 more | $65.00 | shared by cards ordered"
    expect cards_on_sheet(tab) == "Rex Rex Rex Rex Rex Pip Pip Pip Ada Ada"
    expect tab.is_visible(
      "Why 20 sheets? With 19, the orders would need 11 spaces, and a sheet has 10."
    )
    expect rows(tab, "lines") == [
      "Rex | 100 | 5 | 100 | 0 | $36.11",
      "Pip Yours | 50 | 3 | 60 | 10 | $18.06",
      "Ada | 30 | 2 | 40 | 10 | $10.83",
    ]
  })
}

test "a run with no orders shows its empty spaces" {
  play(() => {
    admin = signed_in("admin")
    tab = admin.open_tab("/runs/{open_run(admin, 6)}")
    expect figures(tab)
      .starts_with("0 | 0 cards in all | 0 | and 0 extra | 0 | room for 6 more | $0.00")
    expect tab.count(css(".free-space")) == 6 and tab.is_visible("No orders yet.")
  })
}

test "a full sheet says that it's full" {
  play(() => {
    team = team_with_orders()
    edit_run(team.admin, team.run, it => { it.capacity = 3 })
    expect figures(team.bo.open_tab("/runs/{team.run}")).contains("| 3 | the sheet is full |")
  })
}

test "only a coordinator is told whose dog is whose" {
  play(() => {
    team = team_with_orders()
    expect team.bo.send(Server.runs.one(team.run)).lines.all(line => line.handler is none)
    tab = team.admin.open_tab("/runs/{team.run}")
    expect tab.texts(css("#lines tbody tr > :nth-child(2)")) == ["ann", "bo", "ann"]
  })
}

test "the sheet can be printed once its run is closed, and not before" {
  play(() => {
    team = team_with_orders()
    tab = team.admin.open_tab("/runs/{team.run}/print")
    expect tab.is_visible("This sheet isn't final") and cards_on_sheet(tab) == ""

    close_run(team.admin, team.run)
    tab.click("Back to the run")
    tab.click("Print the sheet")
    expect tab.is_visible("Print 20 sheets like this one")
    tab.set_printing(true)
    expect not tab.is_visible("Back to the run")
    expect cards_on_sheet(tab) == "Rex Rex Rex Rex Rex Pip Pip Pip Ada Ada"
  })
}

test "no screen is wider than a phone, even with the longest names" {
  play(() => {
    team = team_with_orders()
    dog = order_for(team.admin, team.run, DogName("W".repeat(24)), 10_000)
    tab = team.admin.open_tab("/")
    tab.resize(360, 800)
    run = "/runs/{team.run}"
    for address in ["/", copy run, "{run}/edit", "/dogs", "/dogs/{dog}", "/people", "/account"] {
      tab.visit(address)
      expect not tab.overflows_horizontally(css("html"))
    }
  })
}

test "a coordinator's tables line up at 1,280 pixels, with or without limits, open or closed" {
  play(() => {
    team = team_with_orders()
    _ = order_for(team.admin, team.run, "Elf", 10_000, limit: each(none, some(Limit(100_000))))
    if each(false, true) { close_run(team.admin, team.run) }
    tab = team.admin.open_tab("/runs/{team.run}")
    tab.resize(1280, 800)
    (orders, handlers) =
      (tab.bounding_box(css("#lines table")), tab.bounding_box(css("#handouts table")))
    expect (orders.x, orders.width) == (handlers.x, handlers.width)
    expect not tab.overflows_horizontally(css("#lines"))
  })
}

// README.md warns of this.
test "nine orders of one card take an order of 1,000 from $325 to $3,221.01" {
  play(() => {
    (admin, ann, bo) = (signed_in("admin"), joined("ann"), joined("bo"))
    run = open_run(admin, 10)
    _ = order_for(ann, run, "Rex", 1_000)
    expect ann.send(Server.runs.one(run)).lines[0].cost == 325
    for _ in 0..9 { _ = order_for(bo, run, "Pip", 1) }
    expect ann.send(Server.runs.one(run)).lines[0].cost == 3221.01
  })
}

// ## Names on cards

// How many lines of a short name would be as high as each card's name. Every name has to be inside
// its card, with nothing cut off.
fn heights_of_names(tab: BrowserTab) -> List<F64> {
  expect not tab.overflows_horizontally(css(".dog-card :is(.face, .name)"))
  names = tab.bounding_boxes(css(".dog-card .name"))
  var heights = List<F64>()
  for at, card in tab.bounding_boxes(css(".dog-card .face")) {
    name = names[at]
    expect card.x < name.x and name.x + name.width < card.x + card.width
    expect card.y < name.y and name.y + name.height < card.y + card.height
    heights.push(name.height / (card.width * 0.14 * 1.12))
  }

  heights
}

test "no word of a name is split, on the printout, the run's screen or My dogs, even on a phone" {
  set_time_limit(2m)
  play(() => {
    admin = signed_in("admin")
    run = open_run(admin, 12)
    names: List<Text> = [
      "BUTTERCUP", "MARMADUKE", "MONTGOMERY", "W".repeat(10), "Wolfeschlegelsteinhausen",
      "W".repeat(24), "PRINCESS BUTTERCUP", "Biscuit",
    ]
    for name in names {
      card = Card { name: DogName(name), breed: "Golden Retriever", motto: "Loves story time" }
      admin.send(Server.orders.place(run, admin.send(Server.dogs.add(card)), terms(10)))
    }

    close_run(admin, run)
    tab = admin.open_tab("/")
    for (address, width) in [
      ("/dogs", 1280),
      ("/dogs", 360),
      ("/runs/{run}", 1280),
      ("/runs/{run}", 360),
      ("/runs/{run}/print", 1056),
    ] {
      tab.resize(width, 800)
      tab.visit(address)
      tab.set_printing(address.ends_with("/print"))
      (shown, heights) = (tab.texts(css(".dog-card .name")), heights_of_names(tab))
      expect Set.of(shown) == Set.of(names)
      for at, name in shown {
        // A long name's two lines are as high as 1.36 of a short name's.
        expect heights[at] < if name.has(' ') { 1.4 } else { 1.05 }
        if name == "Biscuit" { expect heights[at] > 0.95 }
      }
    }
  })
}

// A browser would start a new line beside many of these, and some are several letters wide.
const pieces_of_names: List<Text> = [
  "W", "M", "i", "m", "Q", "9", "@", "/", "?", "…", "—", "⸻", "Ж", "ש", "ポ", "犬", "ก", "🐕", "ë",
  "\u{AD}", "\u{200B}", "\u{A0}",
]

test "any name stays inside its card, and only takes a new line at a space or a hyphen" {
  set_time_limit(2m)
  play(() => {
    ann = joined("ann")
    var rng = random.new(u64(each(0..2))), most_lines = List<Int>()
    for _ in 0..60 {
      var name = "W", lines = 1
      favorite = pieces_of_names[rng.below(pieces_of_names.size)]
      for _ in 0..rng.below(24) {
        roll = rng.below(30)
        if roll < 2 { lines += 1 }
        name.add(match roll {
          0 => " "
          1 => "-"
          2..=14 => favorite
          else => pieces_of_names[rng.below(pieces_of_names.size)]
        })
      }

      card = Card {
        name: DogName(name),
        breed: Breed("W".repeat(32)),
        motto: Motto("W".repeat(60)),
      }

      _ = ann.send(Server.dogs.add(card))
      most_lines.push(lines)
    }

    tab = ann.open_tab("/dogs")
    for width in [1280, 320] {
      tab.resize(width, 800)
      for at, height in heights_of_names(tab) { expect height < F64(most_lines[at]) * 1.05 }
    }
  })
}
