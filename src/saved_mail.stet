// Reads the estimator's saved messages from the disk.
import io
import system
import extra/mbox
import ./inbox { Inbox, has_gained }
import ./ranking { NotCompared }

const separator = "From "
const byte_order_mark = "\u{feff}"

// Reads a file, or all the files in and below a folder, other than the file of readings. It fails
// only if `path` itself can't be read. Anything inside that can't be read is listed in the inbox.
pub fn load(path: Path, name: Str, readings: Path? = none) -> Inbox {
  // It reads the one file, or else all of the folder, and returns all that was listed.
  claim if succeeds {
    (last add_file(listed, from, _) returned _ and from == path and listed.items == result.items)
      or (is_readings(path, readings) returned true and result.items.is_empty())
      or (last add_entries(listed, entries, left_out) returned _
        and identical(left_out, readings)
        and listed.items == result.items
        and any io.walk(from, _, _) returned found { from == path and identical(found, entries) })
  }

  var mail = Inbox {}
  if io.stat(path)?.kind != :folder {
    if not is_readings(path, readings) { add_file(edit mail, path, name) }
    return mail
  }

  entries = io.walk(path, enter: below => not is_hidden(below), on_failure: (below, e) => {
    mail.add_non_quote(NotCompared { source: below, reason: "{e.reason}" })
  })

  add_entries(edit mail, entries, readings)
  mail
}

fn add_entries(edit mail: Inbox, entries: [io.WalkEntry], readings: Path?) {
  claim (old mail.items).is_prefix_of(mail.items)

  // A file is listed even if it can't be read. Only a mailbox may have nothing to list.
  claim every entry in entries {
    entry.stat.kind == :folder
      or is_hidden(entry.name)
      or is_readings(entry.path, readings) returned true
      or has_gained(old mail.items, mail.items, entry.name)
      or add_mailbox(name: entry.name) returned _
  }

  for entry in entries {
    if entry.stat.kind == :folder or is_hidden(entry.name) { continue }
    add_entry(edit mail, entry, readings) catch e {
      mail.add_non_quote(NotCompared { source: entry.name, reason: "{e.reason}" })
    }
  }
}

fn is_hidden(name: Str) -> Bool { name.starts_with(".") or name.contains("/.") }

// Two paths to one file may be spelled quite differently.
fn is_readings(path: Path, readings: Path?) -> Bool {
  file = readings else return false

  // A link that leads out of the folder can't be followed, but may be the very one that was named.
  (io.stat_no_follow(path) is some(found)
      and io.stat_no_follow(file) is some(named)
      and found.is_same_file(named))
    or io.is_same_file(path, file)
}

fn add_entry(edit mail: Inbox, entry: io.WalkEntry, readings: Path?) {
  if is_readings(entry.path, readings) { return }

  // Reading a named pipe could wait forever.
  if io.stat(entry.path)?.kind != :file { fail io.error(entry.path, :not_file) }
  add_file(edit mail, entry.path, entry.name)
}

// A file is a mailbox or a single message, whatever it's called.
fn add_file(edit mail: Inbox, path: Path, name: Str) {
  claim (old mail.items).is_prefix_of(mail.items)
  claim if succeeds {
    has_gained(old mail.items, mail.items, name) or add_mailbox(name: name) returned _
  }

  var file = io.reader(path)
  _ = file.fill(byte_order_mark.size + separator.size)
  if file.buffered().starts_with(byte_order_mark) { file.skip(byte_order_mark.size) }
  if not file.buffered().starts_with(separator) {
    mail.add_message(name, file.read_all())
    return
  }

  add_mailbox(edit mail, edit file, name) catch e {
    if e is io.Error(failure) { fail failure }
    mail.add_non_quote(NotCompared { source: name, reason: "{e}" })
  }
}

fn add_mailbox(edit mail: Inbox, edit file: io.Reader, name: Str) {
  claim (old mail.items).is_prefix_of(mail.items)

  // It reads to the end, and adds each message that's mail and hasn't been deleted.
  claim if succeeds { last mbox.Reader.next returned none }
  claim after mbox.Reader.next(_, _) returned some(found) {
    not is_saved_mail(found) or Inbox.add_message(bytes: without_flags(found)) returned _
  }

  claim if succeeds {
    mail.items.size - old mail.items.size >= mbox.Reader.next.calls.count(
      call => call.result is some(some(found)) and is_saved_mail(found)
    )
  }

  var mailbox = mbox.Reader.new(), number = 0
  mailbox.max_message_bytes = system.no_limit
  while mailbox.next(() => file.next()) is some(found) {
    if is_server_record(found) { continue }
    number += 1

    // A mail program only marks a deleted message, until it next compacts the file.
    var message = found
    if message.take_flags().standard.has(:deleted) { continue }
    mail.add_message("{name} #{number}", message.bytes)
  }
}

// Some mail servers keep a folder's own data in a message. The field that marks it isn't enough to
// go by, since a sender can write that too.
fn is_server_record(message: mbox.Message) -> Bool {
  message.is_folder_data() and message.bytes.contains("FOLDER INTERNAL DATA")
}

// Only claims use these two. They can't be spec functions, since taking the flags is an edit.
fn is_saved_mail(found: mbox.Message) -> Bool {
  var message = copy found
  not is_server_record(found) and not message.take_flags().standard.has(:deleted)
}

fn without_flags(found: mbox.Message) -> List<u8> {
  var message = copy found
  _ = message.take_flags()
  message.bytes
}
