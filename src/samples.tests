// Messages for the other tests.

pub const monday = "Mon, 4 Jan 2027 09:00:00 -0600"

pub fn letter(body: Str, sender: Str = "Acme", date: Str = monday, fields: Str = "") -> Text {
  "From: {sender} <bids@roofers.example>\nDate: {date}\nSubject: Quote\n{fields}\n{body}\n"
}
