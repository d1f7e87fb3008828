import system { FakeDisk }
import ./samples { letter, mailbox }

with Fs, Disk, FileInfo, FileControl = FakeDisk.new()

const offer = "$450 per square, valid for 30 days"

fn save(name: Str, contents: Str) { Fs.files["mail/{name}"] = copy contents.bytes }

// The sender of each quote in the folder, or the reason that it wasn't read.
fn listing() -> List<Text> {
  load("mail", "mail").items.map(item => match item {
    :quote(quote) => "{quote.source}: {quote.sender}"
    :unread(unread) => "{unread.source}: {unread.reason}"
  })
}

test "a mailbox may start with a byte-order mark" {
  save("box", "\u{feff}{mailbox([letter(offer, "Acme"), letter(offer, "Best")])}")
  expect listing() == ["box #1: Acme", "box #2: Best"]
}

const imap_field = "X-IMAP: 1700000000 0000000002\n"

test "a mail server's own record is left out, but a quote with the same field isn't" {
  record = "From: Mail System Internal Data <MAILER-DAEMON@roofers.example>\n"
    + "Subject: DON'T DELETE THIS MESSAGE -- FOLDER INTERNAL DATA\n{imap_field}\nNot mail.\n"
  quotes = [letter(offer, "Acme", fields: imap_field), letter(offer, "Best", fields: imap_field)]
  save("box", mailbox(if each(true, false) { [record] + quotes } else { quotes }))
  expect listing() == ["box #1: Acme", "box #2: Best"]
}
