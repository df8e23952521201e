// What comes back to a form that was left before it was saved.
import random
import test_tabs { BrowserTab, css }
import server/scenarios
import ./main { play }
import ./helpers/accounts { joined, signed_in }
import ./helpers/read_back { complaints }
import ./helpers/set_up { add_dog, open_run, order_for }

with scenarios, test_tabs

// What the form holds, and then what the card beside it shows.
fn design_in(tab: BrowserTab) -> Text {
  typed = ["Name", "Breed", "Motto"].map(field => tab.value(field))
  chosen = tab.texts(css(".choice:has(:checked)"))
  (typed + chosen + tab.texts(css(".preview :is(.name, .breed, .motto)"))).join(" | ")
}

test "a card that's being designed comes back whole, with no notice" {
  play(() => {
    tab = joined("ann").open_tab("/dogs")
    tab.click("Add a dog")
    tab.type("Name", "Juno")
    tab.type("Motto", "Loves naps")
    for choice in ["black", "pointed", "spots", "rose"] { tab.click(choice) }
    juno = "Juno |  | Loves naps | black | pointed | spots | rose | Juno | Loves naps"
    screen = tab.screen()
    tab.reload()
    expect design_in(tab) == juno and tab.screen() == screen
    expect tab.count(css(".preview .color-rose .coat-black")) == 1
    tab.click("Account")
    tab.back()
    expect design_in(tab) == juno and tab.screen() == screen

    tab.click("Add dog")
    tab.click("Edit Juno's card")
    for choice in ["cream", "curly"] { tab.click(choice) }
    tab.reload()
    expect design_in(tab)
      == "Juno |  | Loves naps | cream | curly | spots | rose | Juno | Loves naps"
    expect complaints(tab) == []
  })
}

test "Cancel drops a new card, and leaving by links brings it back with a notice" {
  play(() => {
    tab = joined("ann").open_tab("/dogs")
    tab.click("Add a dog")
    tab.type("Name", "Juno")
    for target in ["black", "Cancel", "Add a dog"] { tab.click(target) }
    expect design_in(tab) == " |  |  | golden | floppy | plain | teal | Your dog"

    tab.type("Name", "Juno")
    for target in ["black", "spots", "Account", "My dogs", "Add a dog"] { tab.click(target) }
    expect design_in(tab) == "Juno |  |  | black | floppy | spots | teal | Juno"
    expect tab.has_text(css("body"), "What you had typed here has been put back.")
  })
}

// A tab's `screen` includes what its fields hold, and which of its choices are on.
test "whatever is entered in an editor is as it was after a reload or Back" {
  set_time_limit(3m)
  play(() => {
    admin = signed_in("admin")
    (rex, run) = (add_dog(admin, "Rex"), open_run(admin, 4))
    _ = order_for(admin, run, "Pip", 10, limit: 0)
    card_fields: List<Text> = ["Name", "Breed", "Motto"]
    run_fields: List<Text> = ["Name", "Cards per sheet", "Shipping ($, optional)"]
    editors: List<(Text, List<Text>)> = [
      ("/dogs/new", card_fields),
      ("/dogs/{rex}", card_fields),
      ("/runs/new", run_fields),
      ("/runs/{run}/edit", run_fields),
      ("/runs/{run}", ["Cards for Rex", "Limit ($) for Rex", "Cards for Pip", "Limit ($) for Pip"]),
    ]

    (address, fields) = editors[each(0..editors.size)]
    var rng = random.new(u64(each(0..4)))
    tab = admin.open_tab(address)
    choices = tab.texts(css("label:has([type=radio], [type=checkbox])"))
    for _ in 0..3 {
      for _ in 0..=rng.below(6) {
        if choices.is_empty() or rng.below(3) == 0 {
          tab.type(fields[rng.below(fields.size)], "{1 + rng.below(99)}")
        } else {
          tab.click(choices[rng.below(choices.size)])
        }
      }

      entered = tab.screen()
      if rng.below(2) == 0 {
        tab.reload()
      } else {
        tab.click("Account")
        tab.back()
      }

      expect tab.screen() == entered
    }
  })
}
