// Reads the estimator's saved messages from the disk.
import io
import system
import extra/mbox
import ./inbox { Inbox }
import ./ranking { Unread }

const separator = "From "
const byte_order_mark = "\u{feff}"

// Reads a file, or all the files in and below a folder. It fails only if `path` itself can't be
// read. Anything inside that can't be read is listed in the inbox.
pub fn load(path: Path, name: Str) -> Inbox {
  var mail = Inbox {}
  if io.stat(path)?.kind != :folder {
    add_file(edit mail, path, name)
    return mail
  }

  entries = io.walk(path, enter: below => not is_hidden(below), on_failure: (below, e) => {
    mail.add_unread(Unread { source: below, reason: "{e.reason}" })
  })

  for entry in entries {
    if entry.stat.kind == :folder or is_hidden(entry.name) { continue }
    add_entry(edit mail, entry) catch e {
      mail.add_unread(Unread { source: entry.name, reason: "{e.reason}" })
    }
  }

  mail
}

fn is_hidden(name: Str) -> Bool { name.starts_with(".") or name.contains("/.") }

fn add_entry(edit mail: Inbox, entry: io.WalkEntry) {
  // Reading a named pipe could wait forever.
  if io.stat(entry.path)?.kind != :file { fail io.error(entry.path, :not_file) }
  add_file(edit mail, entry.path, entry.name)
}

// A file is a mailbox or a single message, whatever it's called.
fn add_file(edit mail: Inbox, path: Path, name: Str) {
  var file = io.reader(path)
  _ = file.fill(byte_order_mark.size + separator.size)
  if file.buffered().starts_with(byte_order_mark) { file.skip(byte_order_mark.size) }
  if not file.buffered().starts_with(separator) {
    mail.add_message(name, file.read_all())
    return
  }

  add_mailbox(edit mail, edit file, name) catch e {
    if e is io.Error(failure) { fail failure }
    mail.add_unread(Unread { source: name, reason: "{e}" })
  }
}

fn add_mailbox(edit mail: Inbox, edit file: io.Reader, name: Str) {
  var mailbox = mbox.Reader.new(), number = 0
  mailbox.max_message_bytes = system.no_limit
  while mailbox.next(() => file.next()) is some(found) {
    if is_server_record(found) { continue }
    number += 1

    // A mail program only marks a deleted message, until it next compacts the file.
    var message = found
    if message.take_flags().standard.has(:deleted) { continue }
    mail.add_message("{name} #{number}", message.bytes)
  }
}

// Some mail servers keep a folder's own data in a message. The field that marks it isn't enough to
// go by, since a sender can write that too.
fn is_server_record(message: mbox.Message) -> Bool {
  message.is_folder_data() and message.bytes.contains("FOLDER INTERNAL DATA")
}
