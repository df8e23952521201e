// README.md's example, step by step, so that its buttons and figures stay true.
import test_tabs { BrowserTab, css, open_tab }
import server/scenarios { checkpoint, wait }
import ./main { play }
import ./helpers/accounts { sign_in_by_form }
import ./helpers/inbox { closing_news, mailed_code }
import ./helpers/read_back { cards_on_sheet, rows }

with scenarios, test_tabs

fn add_dog_and_type(tab: BrowserTab, dog: Str, quantity: Str) {
  tab.click("Add your dog")
  tab.type("Name", dog)
  tab.click("Add dog")
  tab.type("Cards for {dog}", quantity)
}

test "a run goes from signing in to the printed sheet as README.md says" {
  set_time_limit(2m)
  play(() => {
    you = open_tab("/")
    sign_in_by_form(you, "admin", "a-password")
    you.click("Open a run")
    you.type("Name", "Spring")
    you.type("Cards per sheet", "10")
    you.type("Price per sheet ($)", "3.25")
    you.click("Open for orders")
    add_dog_and_type(you, "Rex", "100")
    expect you.is_visible(
      "Would get 100 cards (no extra) for $32.50. The run would take 10 sheets."
    )
    you.click("Order for Rex")

    (bo, since_joining) = (open_tab("/", browser: "private"), checkpoint())
    bo.click("Create an account")
    bo.type("Email", "bo@example.com")
    bo.type("Name", "Bo")
    bo.type("Password", "a-password")
    bo.click("Join")
    bo.type("Code", mailed_code("bo", since_joining))
    bo.click("Join")
    bo.click("Order cards")
    add_dog_and_type(bo, "Pip", "50")
    bo.click("Order for Pip")
    expect rows(bo, "lines")
      == ["Rex | 100 | 7 | 119 | 19 | $36.83", "Pip Yours | 50 | 3 | 51 | 1 | $18.42"]
    expect bo.has_text(css("figcaption"), "With 16, the orders would need 11 spaces")

    wait(15s)
    since_closing = checkpoint()
    you.click("Close run")
    expect you.has_text(css("dialog"), "That's 17 sheets for 2 dogs, at $55.25.")
    you.click("Close for good")
    expect closing_news("admin", since_closing) == ["Rex gets 119 (19 extra) for $36.83."]
    expect closing_news("bo", since_closing) == ["Pip gets 51 (1 extra) for $18.42."]

    you.click("Print the sheet")
    expect you.is_visible("Print 17 sheets like this one") and you.is_visible("Print")
    expect cards_on_sheet(you) == "Rex Rex Rex Rex Rex Rex Rex Pip Pip Pip"
  })
}
