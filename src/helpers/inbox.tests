// Reading the mail that the server has sent. Everyone's address is their name at example.com.
import server/scenarios { Checkpoint, becomes_true, last_as_reply, wait }

pub fn mail_to(name: Str, since: Checkpoint) -> List<Text> {
  since.outgoing_calls("MAIL {name}@example.com").map(sent => sent.body)
}

pub fn subjects_for(name: Str, since: Checkpoint) -> List<Text> {
  since.outgoing_calls("MAIL {name}@example.com").map(sent => sent.header("subject"))
}

// The first line of each mail.
pub fn news_for(name: Str, since: Checkpoint) -> List<Text> {
  wait(1m)
  mail_to(name, since).map(text => Text(text.lines()[0]))
}

// What each mail says about the handler's orders.
pub fn closing_news(name: Str, since: Checkpoint) -> List<Text> {
  wait(1m)
  mail_to(name, since).map(
    text => text.lines()
      .filter(line => line.contains(" order ") or line.contains(" gets "))
      .join(" | ")
  )
}

// Returns the code in the newest mail to them, which starts with that or with a link that ends in
// it.
pub fn mailed_code(name: Str, since: Checkpoint) -> Text {
  to_them: Text = "MAIL {name.lower_ascii()}@example.com"
  expect becomes_true(20s, () => not since.outgoing_calls(to_them).is_empty())
  line = copy last_as_reply(since.outgoing_calls(to_them)).body.lines()[0]
  Text(line.cut('#').1 else line)
}
