// Messages for the other tests.
import codec
import ./cost

pub const monday = "Mon, 4 Jan 2027 09:00:00 -0600"

pub fn letter(body: Str, sender: Str = "Acme", date: Str = monday, fields: Str = "") -> Text {
  "From: {sender} <bids@roofers.example>\nDate: {date}\nSubject: Quote\n{fields}\n{body}\n"
}

// A part of a message, in base64.
pub fn attachment(
  name: Str,
  contents: [u8],
  content_type: Str = "application/octet-stream",
) -> Text {
  "Content-Type: {content_type}\nContent-Disposition: attachment; filename=\"{name}\"\n"
    + "Content-Transfer-Encoding: base64\n\n{codec.base64(contents)}"
}

pub fn letter_with(body: Str, parts: [Text]) -> Text {
  var contents = "--next\n\n{body}\n"
  for part in parts { contents.add("--next\n{part}\n") }
  letter("{contents}--next--", fields: "Content-Type: multipart/mixed; boundary=next\n")
}

pub fn mailbox(messages: [Text]) -> Text {
  messages.map(message => "From - Mon Jan  4 09:00:00 2027\n{message}\n").join("")
}

// Whether the price is a total that's printed as $10.125 is, where the dot may stand for a comma.
pub fn is_dotted_total(price: cost.Price) -> Bool {
  units = price.amount.units
  price.unit == :total and price.amount < 1000 and units % 10 == 0 and units % 100 != 0
}
