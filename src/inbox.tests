import codec
import ./outcomes { clear_quotes, inbox_of, period_of, rest_of, summary }
import ./samples { attachment, forward, letter, letter_with, lump_sum, offer, pdf }

// The message itself

test "a quote is read from the message's text" {
  expect summary(letter(offer)) == ["a.eml: Acme, $450.00 per square, 30 days"]
  expect summary(letter("{offer}. Dumpster: $600"))
    == ["a.eml: Acme, $450.00 per square, 30 days", "other amounts in it aren't counted: $600"]
}

test "the sender's name and the text are decoded" {
  message = letter(
    "Total:=A0$9,0=\n00, valid 7 days",
    sender: "=?utf-8?Q?Pe=C3=B1a?=",
    fields: "Content-Type: text/plain; charset=iso-8859-1\nContent-Transfer-Encoding: quoted-printable\n",
  )
  expect summary(message) == ["a.eml: Peña, $9,000.00 in total, 7 days"]
  expect clear_quotes(inbox_of(letter(offer, sender: "")))[0].sender == "bids@roofers.example"
}

test "the sent date is the sender's, and the time is the same everywhere" {
  quote = clear_quotes(inbox_of(letter(offer, date: "4 Jan 2027 23:30 -0800")))[0]
  expect "{quote.sent_on}" == "2027-01-04"
  expect quote.sent_at == time.parse("2027-01-05T07:30:00Z")
  expect clear_quotes(inbox_of(letter(offer, date: "4 Jan 2027 23:30")))[0].sent_at
    == time.parse("2027-01-04T23:30:00Z")
}

test "a message that gives no quote is kept, with the reason" {
  expect summary(each("", offer)) == ["a.eml: it isn't a mail message with a sender"]
  expect summary(letter(offer, date: "soon"))
    == ["a.eml: its sent date is missing or can't be read"]
  expect summary(letter("$450/sq")) == ["a.eml: it doesn't say how many days it stays valid"]
}

// Files that can be read

test "a quote is read from an attached file" {
  file = each(
    attachment("q.TXT", offer),
    "Content-Type: text/plain; name=q.TXT\nContent-Disposition: inline\n\n{offer}",
  )
  expect summary(letter_with(each("See attached.", offer), [file]))
    == ["a.eml > q.TXT: Acme, $450.00 per square, 30 days"]
}

test "a CSV file is read, even if it's sent as a workbook" {
  sheet = attachment("q.csv", "Total,Valid days\n9000,14\n", "application/vnd.ms-excel")
  expect summary(letter_with("", [sheet])) == ["a.eml > q.csv: Acme, $9,000.00 in total, 14 days"]
}

test "a CSV file with no extension is read, unless its row is uneven" {
  even = attachment("q", "Valid days,Total\n14,9000\n", "text/csv")
  uneven = attachment("r", "Valid days,Total\n14,9,000\n", "text/csv")
  expect summary(letter_with("", [even, uneven])) == [
    "a.eml > q: Acme, $9,000.00 in total, 14 days",
    "a.eml > r: a row doesn't fit its columns, so an amount may be split at a comma",
  ]
}

test "HTML is read, as the message's text or as a file" {
  page = "<table><tr><td>Total<td><b>$9,000</b><tr><td>Valid for<td>14&nbsp;days</table>"
  expect summary(letter(page, fields: "Content-Type: text/html\n"))
    == ["a.eml: Acme, $9,000.00 in total, 14 days"]
  expect summary(letter_with("", [attachment("q.html", page)]))
    == ["a.eml > q.html: Acme, $9,000.00 in total, 14 days"]
}

// A cover note and several files

test "each priced file is a quote, and shares the terms that came with it" {
  options = [attachment("a.txt", "$450/sq"), attachment("b.txt", "$9/sf")]
  message = each(
    letter_with("Both are good for 10 days.", options),
    letter_with("", options + [attachment("terms.txt", "Validity: 10 days")]),
  )
  expect summary(message) == [
    "a.eml > a.txt: Acme, $450.00 per square, 10 days",
    "a.eml > b.txt: Acme, $9.00 per sq ft, 10 days",
  ]
}

test "a file that its cover note contradicts isn't ranked" {
  expect summary(letter_with("Make that $430/sq", [attachment("q.txt", offer)]))
    == ["a.eml > q.txt: it gives more than one price: $450.00 per square and $430.00 per square"]
}

test "a date or a period in any text that came with a file counts for it" {
  is_in_note = each(true, false)
  (remark, expected) = each(
    ("Quote date: 2026-11-01", "from 2026-11-01"),
    ("Quote date: Nov 1", "it has a date of its own that can't be read"),
    ("Expires: 2027-01-05", "it ends on 2027-01-05, before its days run out"),
    ("Good for 5 days", "it gives more than one validity period: 30 and 5 days"),
    ("Good for 1 month", "its validity isn't a number of calendar days from when it was sent"),
  )
  (note, sheet) = if is_in_note { (remark, "Terms") } else { ("See attached.", remark) }
  inbox = inbox_of(letter_with(note, [attachment("q.txt", offer), attachment("terms.txt", sheet)]))
  starts = clear_quotes(inbox).map(quote => "from {period_of(quote).start}")
  expect starts + rest_of(inbox).map(row => copy row.reason) == [expected]
}

test "one priced file has no say in another" {
  other = attachment("b.txt", "Date: 11/1/2026\n$9/sf with waste. Crane $5,000. Valid 5 days")
  expect summary(letter_with("", [attachment("a.txt", offer), other])) == [
    "a.eml > a.txt: Acme, $450.00 per square, 30 days",
    "a.eml > b.txt: it gives a rate and also $5,000.00",
  ]
}

test "a cover note's period doesn't make a quote of it" {
  expect summary(letter_with("Valid for 2 days.", [pdf("q.pdf")]))
    == ["a.eml > q.pdf: {documents.UnknownKind {}}"]
}

// Files that can't be read, and pictures

test "a file that can't be read is listed, but a logo isn't" {
  logo = "Content-ID: <1>\nContent-Type: image/png; name=logo.png\n\nPNG"
  listed = "a.eml > q.pdf: {documents.UnknownKind {}}"
  expect summary(letter_with("See attached.", [pdf("q.pdf"), logo])) == [listed]
  expect summary(letter_with(offer, [pdf("q.pdf")]))
    == ["a.eml: Acme, $450.00 per square, 30 days", listed]
  expect rest_of(inbox_of(letter_with("See the picture.", [logo]))).size == 1
}

test "a file that isn't read has its message's sender and date, and none of its terms" {
  message = each(
    letter_with("Valid for 2 days.", [attachment("q.pdf", "%PDF-1.7")]),
    forward("Fwd: Quote", attachment("q.txt", lump_sum)),
  )
  [:quote(quote)] = inbox_of(message).items else panic("the file is the one entry")
  expect quote.sender == "Acme" and "{quote.sent_on}" == "2027-01-04"
  expect quote.sent_at == time.parse("2027-01-04T15:00:00Z")
  expect quote.price is :unclear(_) and quote.validity is :unclear(_)
}

test "an attached photo is listed even if it has a Content-ID" {
  photo = "Content-ID: <f_1>\n{attachment("option 2.jpg", "JFIF", "image/jpeg")}"
  expect summary(letter_with(offer, [photo]))[1..]
    == ["a.eml > option 2.jpg: {documents.UnknownKind {}}"]
}

test "a picture is listed unless it's embedded in the message" {
  has_id = each(true, false)
  disposition = each("attachment", "ATTACHMENT", "inline")
  is_shown = has_id and each(true, false)
  page = "Content-Type: text/html\n\n{if is_shown { "<img src='cid:p@1'>" } else { "Thanks" }}"
  picture = "{if has_id { "Content-ID: <p@1>\n" } else { "" }}Content-Type: image/png\n"
    + "Content-Disposition: {disposition}; filename=p.png\n\nPNG"
  is_embedded = is_shown or (has_id and disposition == "inline")
  expect rest_of(inbox_of(letter_with(offer, [page, picture]))).size
    == if is_embedded { 0 } else { 1 }
}

// Attached messages

test "an attached message keeps its own sender and date" {
  original = letter(offer, "Best", "1 Nov 2026 08:00 -0600")
  part = each(attachment("fwd.eml", original), "Content-Type: message/rfc822\n\n{original}")
  inbox = inbox_of(letter_with("FYI", [part]))
  expect clear_quotes(inbox).map(quote => "{quote.sender} {quote.sent_on}") == ["Best 2026-11-01"]
  expect rest_of(inbox) == []
}

test "messages can't be nested without end" {
  var message = letter(offer)
  for _ in 0..150 {
    message = letter(message, fields: "Content-Type: text/plain; name=m.eml\n")
  }

  expect rest_of(inbox_of(message)).map(row => copy row.reason)
    == ["{mime.RecoverableError.too_deep}"]
}

// Damage

test "a message that was cut short isn't ranked" {
  fields = "Content-Type: multipart/mixed; boundary=b\n"
  inbox = inbox_of(letter("--b\n\nValid 30 days. $4.50 per square", fields: fields))
  expect clear_quotes(inbox) == []
  expect rest_of(inbox)[0].reason.starts_with("the message is damaged")
}

test "a damaged file isn't ranked" {
  inbox = inbox_of(letter_with("", ["{attachment("q.txt", offer)}!?x"]))
  expect clear_quotes(inbox) == []
  expect rest_of(inbox)[0].reason == "{mime.DecodeError.damaged}"
}

test "damaged text isn't ranked, and nor is a file that may depend on it" {
  damaged = "Content-Transfer-Encoding: base64\n\n{codec.base64(offer)}!?x"
  expect summary(letter_with("", [damaged, attachment("q.txt", offer)]))
    == ["a.eml: the message is damaged: {mime.DecodeError.damaged}"]
}

test "however a message is damaged, it's accounted for" (position: u16, new_byte: u8?) {
  var bytes = letter_with("Valid 30 days", [attachment("q.txt", "$450/sq")]).into_bytes()
  index = Int(position) % bytes.size
  if new_byte is some(byte) { bytes[index] = byte } else { bytes.truncate(index) }
  expect inbox_of(bytes).items.size >= 1
}
