import file_details
import system { FakeDisk }
import ./samples { attachment, letter, letter_with, mailbox, offer }

with Fs, Disk, FileInfo, FileControl = FakeDisk.new()

fn save(name: Str, contents: Str) { Fs.files["mail/{name}"] = copy contents.bytes }

// The sender of each quote in the folder, or the reason that it wasn't read.
fn listing() -> List<Text> {
  load("mail", "mail").items.map(item => match item {
    :quote(quote) if quote.validity is :unclear(doubt) => "{quote.source}: {doubt}"
    :quote(quote) => "{quote.source}: {quote.sender}"
    :non_quote(row) => "{row.source}: {row.reason}"
  })
}

test "a mailbox may start with a byte-order mark" {
  save("box", "\u{feff}{mailbox([letter(offer, "Acme"), letter(offer, "Best")])}")
  expect listing() == ["box #1: Acme", "box #2: Best"]
}

const imap_field = "X-IMAP: 1700000000 0000000002\n"

test "a mail server's own record is left out, but a quote with the same field isn't" {
  record = "From: Mail System Internal Data <MAILER-DAEMON@roofers.example>\n"
    + "Subject: DON'T DELETE THIS MESSAGE -- FOLDER INTERNAL DATA\n{imap_field}\nNot mail.\n"
  quotes = [letter(offer, "Acme", fields: imap_field), letter(offer, "Best", fields: imap_field)]
  save("box", mailbox(if each(true, false) { [record] + quotes } else { quotes }))
  expect listing() == ["box #1: Acme", "box #2: Best"]
}

const joined = "the message is damaged: another message is joined to its end"

test "a message that has run into the next one is listed, and not ranked on the two" {
  first = each(letter(offer), letter_with("", [attachment("q.txt", offer)]))
  save("a.eml", "{first}\n{mailbox([letter(offer, "Best")])}".replace("\n", each("\n", "\r\n")))
  expect listing() == ["a.eml: {joined}"]
}

test "a sender can't hide the next message by claiming its length" {
  next = letter(offer, "Best")
  length = "{offer}\n\n{mailbox([next])}".size - 1
  save("box", mailbox([letter(offer, fields: "Content-Length: {length}\n"), next, next]))
  expect listing() == ["box #1: {joined}", "box #2: Best"]
}

test "a mailbox that's attached as one message is listed" {
  box = mailbox([letter(offer, "Acme"), letter(offer, "Best")])
  part = each(attachment("box.eml", box), "Content-Type: message/rfc822; name=box.eml\n\n{box}")
  save("a.eml", letter_with("", [part]))
  expect listing() == ["a.eml > box.eml: {joined}"]
}

test "a line that only looks like the start of a message joins nothing" {
  line = each(
    "From the desk of Bob\nFrom: Acme Roofing",
    "From 8:00 on May 3 2027 we can start.",
    "Hi\rFrom - us\rBob\r",
  )
  save("a.eml", letter("{offer}\n\n{line}"))
  expect listing() == ["a.eml: Acme"]
}

test "a file or a subfolder that can't be read is listed, and the rest is still read" {
  for name in ["a.eml", "old/b.eml", "z.eml"] { save(name, letter(offer)) }
  file_details.chmod("mail/a.eml", 0)
  file_details.chmod("mail/old", 0)
  expect listing() == ["old: access is denied", "a.eml: access is denied", "z.eml: Acme"]
}

test "whichever read of the disk fails, what wasn't read is listed" {
  // The mailbox is long enough to take several reads.
  padded = letter(offer, fields: "X-Padding: {"x".repeat(900)}\n".repeat(40))
  save("box", mailbox(List.filled(8, padded)))
  save("z.eml", letter(offer))
  simulate(() => {
    mail = load("mail", "mail") catch _ { return }
    for (name, messages) in [("box", 8), ("z.eml", 1)] {
      quotes = mail.items.count(item => {
        item is :quote(quote) and quote.validity is :clear(_) and quote.source.starts_with(name)
      })

      is_listed = mail.items.any(item => item is :non_quote(row) and row.source == name)
      expect is_listed == (quotes < messages)
    }
  })
}

test "only a name that starts with a dot is hidden" {
  for name in [".a", ".trash/b", "in.box/c.", "old/.d", "old/.trash/e", "old/older/f"] {
    save(name, letter(offer))
  }

  expect listing() == ["in.box/c.: Acme", "old/older/f: Acme"]
}

table Saved | bytes: Text                              | is_listed: Bool {
  quote     | letter(offer)                            | true
  read      | letter(offer, fields: "Status: RO\n")    | true
  flagged   | letter(offer, fields: "X-Status: AFT\n") | true
  deleted   | letter(offer, fields: "X-Status: D\n")   | false
  chat      | letter("Thanks")                         | true
  undated   | letter(offer, date: "soon")              | true
  junk      | "junk\n"                                 | true
  empty     | ""                                       | true
}

test "each message in a mailbox is listed once, in its place, unless it's deleted" (
  boxes: List<List<Saved>>,
) {
  io.make_folders("mail")
  var expected = List<Text>()
  for at, messages in boxes {
    if messages.is_empty() { continue }

    name = at.zero_pad(6)
    save(name, mailbox(messages.map(message => copy message.bytes)))
    for index, message in messages {
      if message.is_listed { expected.push("{name} #{index + 1}") }
    }
  }

  expect listing().map(line => copy line.cut(':').0) == expected
}

test "a message that follows another with no separator line isn't lost" {
  next = letter("$400 per square, valid for 30 days", "Best", fields: "Message-ID: <2@best>\n")
  save("a.eml", "{letter(offer)}{each("", "\nFrom root\n")}{next}")
  expect listing() == ["a.eml: {joined}"]
}

test "whichever two saved messages are joined, and however, the estimator is told" {
  first = each(
    letter(offer),
    letter("No bid from us."),
    letter("<p>{offer}", fields: "Content-Type: text/html\n"),
    letter_with("", [attachment("q.txt", offer)]),
  )
  field = each("Message-ID: <2@best>\n", "MIME-Version: 1.0\n", "Received: from a\n\tby b\n")
  second = each(field + letter(offer, "Best"), letter(offer, "Best", fields: field))
  joint = each("", "\n", "\nFrom root\n", "\nFrom - Mon Jan  4 09:00:00 2027\n")
  save("a.eml", "{first}{joint}{second}".replace("\n", each("\n", "\r\n")))
  expect listing() == ["a.eml: {joined}"]
}

test "a message with only a sender and a date is seen after a From line or a last part" {
  first = each("{letter(offer)}\nFrom root\n", letter_with("", [attachment("q.txt", offer)]))
  save("a.eml", "{first}{letter(offer, "Best")}")
  expect listing() == ["a.eml: {joined}"]
}

test "earlier mail with all of its header joins nothing" {
  earlier = letter("Any bids?", "Ann", fields: "Message-ID: <1@ann>\n")
  history =
    each("-------- Forwarded Message --------\n{earlier}", "> {earlier.replace("\n", "\n> ")}")
  save("a.eml", letter("{offer}\n\n{history}"))
  expect listing() == ["a.eml: Acme"]
}
