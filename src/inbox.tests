// Helpers that read the mail that a scene has sent.
import server/scenarios { Checkpoint, last_as_reply, wait }

// Returns the first line of each mail that someone has been sent.
pub fn mail_to(name: Str, since: Checkpoint) -> List<Text> {
  wait(20s)
  since.outgoing_calls("MAIL {name}@example.com")
    .map(it => Text(last_as_reply([it]).body.lines()[0]))
}

// Returns each mail's paragraphs, apart from the link at its end.
pub fn letters_to(name: Str, since: Checkpoint) -> List<Text> {
  wait(20s)
  since.outgoing_calls("MAIL {name}@example.com").map(mail => {
    lines = last_as_reply([mail]).body.lines().map(it => Text(it))
    lines.filter(it => not it.is_blank() and not it.starts_with("https:")).join(" | ")
  })
}

pub const on_hold = "Your home is on hold, and won't be booked until the coordinator releases it. When it's ready, press \"We're ready\" on its page."

pub const in_line =
  "Your home isn't on hold. It's in line, so tick every date when someone can be home."
