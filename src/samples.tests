// Messages and values for the other tests.
import codec
import time
import ./cost

// Dates

pub const monday = "Mon, 4 Jan 2027 09:00:00 -0600"
pub const december = "1 Dec 2026 09:00 -0600"

pub fn day(text: Str) -> time.Date { time.Date.read(text) else panic("that's a date") }

pub fn after_sending(days: Int) -> time.Date {
  day("2027-01-04").plus_days(days) else panic("that's a date")
}

// Amounts

// The groups of digits in an amount such as $12,345.
pub type Thousands = Int where 1 <= it <= 999
pub type Hundreds = Int where 0 <= it <= 9
pub type Units = Int where 0 <= it <= 999

// A number of cents on either side of $1,000.
pub type AroundTheLimit = Int where 0 <= it <= 200_000

// Whether the price is a total that's printed as $10.125 is, where the dot may stand for a comma.
pub fn is_dotted_total(price: cost.Price) -> Bool {
  units = price.amount.units
  price.unit == :total and price.amount < 1000 and units % 10 == 0 and units % 100 != 0
}

// Texts

// Texts that have a clear price and a clear period.
pub const offer = "$450 per square, valid for 30 days"
pub const cheaper_offer = "$400 per square. Valid for 30 days."
pub const lump_sum = "Total: $10,800. Valid for 30 days."

pub const rates_sheet = "Item,Price per square\nTear-off,60\nShingles,340\nTotal,400"
pub const areas_sheet = "Item,Sq ft,Rate\nHouse,2000,4.75\nGarage,400,4.75\nTotal,2400,"

// The sentence as it's written, or wrapped at one of its spaces.
pub fn wrapped(sentence: Str) -> Text {
  words = sentence.split(' ').list()
  at = each(0..words.size)
  "{words[..at].join(" ")}\n{words[at..].join(" ")}"
}

// Which of a message's texts says something.
pub type Place = cover_note | priced_file | other_file

// Messages and their parts

pub fn letter(
  body: Str,
  sender: Str = "Acme",
  date: Str = monday,
  subject: Str = "Quote",
  fields: Str = "",
) -> Text {
  "From: {sender} <bids@roofers.example>\nDate: {date}\nSubject: {subject}\n{fields}\n{body}\n"
}

pub fn letter_with(
  body: Str,
  parts: [Text],
  sender: Str = "Acme",
  date: Str = monday,
  subject: Str = "Quote",
) -> Text {
  var contents = "--next\n\n{body}\n"
  for part in parts { contents.add("--next\n{part}\n") }
  fields = "Content-Type: multipart/mixed; boundary=next\n"
  letter("{contents}--next--", sender, date, subject, fields)
}

// A part of a message, in base64.
pub fn attachment(
  name: Str,
  contents: [u8],
  content_type: Str = "application/octet-stream",
) -> Text {
  "Content-Type: {content_type}\nContent-Disposition: attachment; filename=\"{name}\"\n"
    + "Content-Transfer-Encoding: base64\n\n{codec.base64(contents)}"
}

pub fn pdf(name: Str) -> Text { attachment(name, "%PDF-1.7", "application/pdf") }

pub fn forward(subject: Str, file: Text) -> Text { letter_with("FYI", [file], subject: subject) }

pub fn mailbox(messages: [Text]) -> Text {
  messages.map(message => "From - Mon Jan  4 09:00:00 2027\n{message}\n").join("")
}

// Whole quotes

// A quote that's in the message's text, and is valid for 30 days.
pub fn live_quote(words: Str, sender: Str = "Acme") -> Text {
  letter("{words}\nValid for 30 days.", sender)
}

// A quote that's in a file, whose cover note says that it's valid for 30 days.
pub fn live_file(name: Str, contents: Str) -> Text {
  letter_with("Valid for 30 days.", [attachment(name, contents)])
}

// The same, from any sender, for a sheet that's sent as one.
pub fn letter_with_sheet(rows: Str, sender: Str) -> Text {
  letter_with("Valid for 30 days.", [attachment("q.csv", rows, "text/csv")], sender)
}

pub fn letter_with_pdf(note: Str, sender: Str = "Acme", date: Str = monday) -> Text {
  letter_with(note, [pdf("bid.pdf")], sender, date)
}

// A quote that gives a date under a label, in each of the ways that a form may be laid out.
pub fn form_with(label: Str, date: Str) -> Text {
  (name, contents) = each(
    ("q.txt", "{label}{each(" ", ": ", " - ", "=", ".....", ":\n")}{date}\n{lump_sum}"),
    ("q.txt", "{each("No. 1042 ", "Acme Roofing\t", "Acme   ", "- ")}{label}: {date}\n{lump_sum}"),
    ("q.txt", "Job    {label}    Rep\nElm St    {date}    Bob\n{lump_sum}"),
    ("q.html", "<table><tr><td>Acme<td>{label}<td>{date}</table>{lump_sum}"),
    ("q.html", "<table><tr><th>Job<th>{label}<tr><td>Elm St<td>{date}</table>{lump_sum}"),
    ("q.csv", "Job,Elm St,{label},\"{date}\"\nTotal,10800\nValid days,30"),
    ("q.csv", "Job,{label}\nElm St,\"{date}\"\nTotal,10800\nValid days,30"),
  )
  letter_with("", [attachment(name, contents)])
}
