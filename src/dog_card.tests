// How a card is drawn, by site/src/dog_card.stet and its style sheet.
import random
import test_tabs { BrowserTab, css }
import server/scenarios
import ../share/cards { Breed, Card, DogName, Motto }
import ./dogs
import ./main { play }
import ./orders
import ./helpers/accounts { joined, signed_in }
import ./helpers/set_up { close_run, open_run, terms }

with scenarios, test_tabs

test "a card shows the dog's name, breed and motto, in its own colors" {
  play(() => {
    ann = joined("ann")
    card = Card { name: "Rex", breed: "Collie", motto: "Loves naps", color: :rose, coat: :black }
    _ = ann.send(Server.dogs.add(card))
    tab = ann.open_tab("/dogs")
    expect tab.texts(css(".dog-card :is(.name, .breed, .motto)")) == ["Rex", "Collie", "Loves naps"]
    expect tab.count(css(".dog-card.color-rose .portrait.coat-black")) == 1
  })
}

// ## Fitting the name, which is measured in Chromium

// These are from site/src/dog_card.css: `.name-box` has a font size of 14cqw, which is this much of
// the card's width, and `.face` has this line height.
const short_name_font_size = 0.14
const line_height = 1.12

// How many lines of a short name would be as high as each card's name. Every name has to be inside
// its card, with nothing cut off.
fn heights_of_names(tab: BrowserTab) -> List<F64> {
  expect not tab.overflows_horizontally(css(".dog-card :is(.face, .name)"))
  names = tab.bounding_boxes(css(".dog-card .name"))
  var heights = List<F64>()
  for at, card in tab.bounding_boxes(css(".dog-card .face")) {
    name = names[at]
    expect card.x < name.x and name.x + name.width < card.x + card.width
    expect card.y < name.y and name.y + name.height < card.y + card.height
    heights.push(name.height / (card.width * short_name_font_size * line_height))
  }

  heights
}

test "no word of a name is split, on the printout, the run's screen or My dogs, even on a phone" {
  set_time_limit(2m)
  play(() => {
    admin = signed_in("admin")
    run = open_run(admin, 12)
    names: List<Text> = [
      "BUTTERCUP", "MARMADUKE", "MONTGOMERY", "W".repeat(10), "Wolfeschlegelsteinhausen",
      "W".repeat(24), "PRINCESS BUTTERCUP", "Biscuit",
    ]
    for name in names {
      card = Card { name: DogName(name), breed: "Golden Retriever", motto: "Loves story time" }
      admin.send(Server.orders.place(run, admin.send(Server.dogs.add(card)), terms(10)))
    }

    close_run(admin, run)
    tab = admin.open_tab("/")
    for (address, width) in [
      ("/dogs", 1280),
      ("/dogs", 360),
      ("/runs/{run}", 1280),
      ("/runs/{run}", 360),
      ("/runs/{run}/print", 1056),
    ] {
      tab.resize(width, 800)
      tab.visit(address)
      tab.set_printing(address.ends_with("/print"))
      (shown, heights) = (tab.texts(css(".dog-card .name")), heights_of_names(tab))
      expect Set.of(shown) == Set.of(names)
      for at, name in shown {
        // A long name's font is 9.5cqw, so its two lines are as high as 1.36 of a short name's.
        expect heights[at] < if name.has(' ') { 1.4 } else { 1.05 }
        if name == "Biscuit" { expect heights[at] > 0.95 }
      }
    }
  })
}

// A browser would start a new line beside many of these, and some are several letters wide.
const pieces_of_names: List<Text> = [
  "W", "M", "i", "m", "Q", "9", "@", "/", "?", "…", "—", "⸻", "Ж", "ש", "ポ", "犬", "ก", "🐕", "ë",
  "\u{AD}", "\u{200B}", "\u{A0}",
]

test "any name stays inside its card, and only takes a new line at a space or a hyphen" {
  set_time_limit(2m)
  play(() => {
    ann = joined("ann")
    var rng = random.new(u64(each(0..2))), most_lines = List<Int>()
    for _ in 0..60 {
      var name = "W", lines = 1
      favorite = pieces_of_names[rng.below(pieces_of_names.size)]
      for _ in 0..rng.below(24) {
        roll = rng.below(30)
        if roll < 2 { lines += 1 }
        name.add(match roll {
          0 => " "
          1 => "-"
          2..=14 => favorite
          else => pieces_of_names[rng.below(pieces_of_names.size)]
        })
      }

      card = Card {
        name: DogName(name),
        breed: Breed("W".repeat(32)),
        motto: Motto("W".repeat(60)),
      }

      _ = ann.send(Server.dogs.add(card))
      most_lines.push(lines)
    }

    tab = ann.open_tab("/dogs")
    for width in [1280, 320] {
      tab.resize(width, 800)
      for at, height in heights_of_names(tab) { expect height < F64(most_lines[at]) * 1.05 }
    }
  })
}
