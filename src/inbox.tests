import ./samples { letter }

fn inbox_of(message: [u8]) -> Inbox {
  var inbox = Inbox {}
  inbox.add_message("a.eml", message)
  inbox
}

// A line for each quote and each of its notes, and then one for each thing that wasn't read.
fn summary(message: Str) -> List<Text> {
  inbox = inbox_of(message)
  var lines = List<Text>()
  for quote in inbox.quotes {
    lines.push("{quote.source}: {quote.sender}, {quote.price}, {quote.valid_days} days")
    lines.extend(quote.notes)
  }

  lines + inbox.unread.map(unread => "{unread.source}: {unread.reason}")
}

const offer = "$450 per square, valid for 30 days"

test "a quote is read from the message's text" {
  expect summary(letter(offer)) == ["a.eml: Acme, $450.00 per square, 30 days"]
  expect summary(letter("{offer}. Dumpster: $600"))
    == ["a.eml: Acme, $450.00 per square, 30 days", "other amounts in it aren't counted: $600"]
}

test "the sender's name and the text are decoded" {
  message = letter(
    "Total:=A0$9,0=\n00, valid 7 days",
    sender: "=?utf-8?Q?Pe=C3=B1a?=",
    fields: "Content-Type: text/plain; charset=iso-8859-1\nContent-Transfer-Encoding: quoted-printable\n",
  )
  expect summary(message) == ["a.eml: Peña, $9,000.00 in total, 7 days"]
  expect inbox_of(letter(offer, sender: "")).quotes[0].sender == "bids@roofers.example"
}

test "the sent date is the sender's, and the time is the same everywhere" {
  quote = inbox_of(letter(offer, date: "4 Jan 2027 23:30 -0800")).quotes[0]
  expect "{quote.sent_on}" == "2027-01-04"
  expect quote.sent_at == time.parse("2027-01-05T07:30:00Z")
  expect inbox_of(letter(offer, date: "4 Jan 2027 23:30")).quotes[0].sent_at
    == time.parse("2027-01-04T23:30:00Z")
}

test "a reply doesn't renew the quote that it repeats" {
  expect summary(letter("Any news?\n> {offer}"))
    == ["a.eml: no total, price per square foot or price per square was found"]
}

test "a message that gives no quote is kept, with the reason" {
  expect summary(each("", offer)) == ["a.eml: it isn't a mail message with a sender"]
  expect summary(letter(offer, date: "soon"))
    == ["a.eml: its sent date is missing or can't be read"]
  expect summary(letter("$450/sq")) == ["a.eml: it doesn't say how many days it stays valid"]
}

test "a message that was cut short isn't ranked" {
  fields = "Content-Type: multipart/mixed; boundary=b\n"
  inbox = inbox_of(letter("--b\n\nValid 30 days. $4.50 per square", fields: fields))
  expect inbox.quotes == []
  expect inbox.unread[0].reason.starts_with("the message is damaged")
}
