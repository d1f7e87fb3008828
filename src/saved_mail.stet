// Reads the estimator's saved messages from the disk.
import io
import ./inbox { Inbox, Unread }

// Reads a file, or all the files in and below a folder. It fails only if `path` itself can't be
// read. Anything inside that can't be read is listed in the inbox.
pub fn load(path: Path, name: Str) -> Inbox {
  var mail = Inbox {}
  if io.stat(path)?.kind != :folder {
    add_file(edit mail, path, name)
    return mail
  }

  entries = io.walk(path, enter: below => not is_hidden(below), on_failure: (below, e) => {
    mail.unread.push(Unread { source: below, reason: "{e.reason}" })
  })

  for entry in entries {
    if entry.stat.kind == :folder or is_hidden(entry.name) { continue }
    add_entry(edit mail, entry) catch e {
      mail.unread.push(Unread { source: entry.name, reason: "{e.reason}" })
    }
  }

  mail
}

fn is_hidden(name: Str) -> Bool { name.starts_with(".") or name.contains("/.") }

fn add_entry(edit mail: Inbox, entry: io.WalkEntry) {
  // Reading a named pipe could wait forever.
  if io.stat(entry.path)?.kind != :file { fail io.error(entry.path, :not_file) }
  add_file(edit mail, entry.path, entry.name)
}

fn add_file(edit mail: Inbox, path: Path, name: Str) { mail.add_message(name, io.read(path)) }
