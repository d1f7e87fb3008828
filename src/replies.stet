// Separates what a message's sender wrote from the earlier mail that it repeats. A price in that
// has another author and another date, so reading it could bring an expired quote back to life.

const decoration = ascii_set("-* ")

pub fn without_earlier_mail(body: Str) -> Text {
  lines = body.lines().map(line => line.trim())
  var kept = ""
  for at, line in lines {
    if starts_history(lines[at..]) or starts_unmarked_history(lines, at) { break }
    kept.add(if line.starts_with(">") { "\n" } else { "{line}\n" })
  }

  kept
}

pub fn is_history_marker(line: Str) -> Bool {
  title = line.trim_chars(decoration).lower_ascii()
  title is "original message" | "forwarded message" | "begin forwarded message:"
}

fn starts_history(lines: [Str]) -> Bool {
  if is_history_marker(lines[0]) { return true }

  // Outlook repeats the earlier message's header, with nothing to mark it.
  if not is_field(lines[0], "from:") { return false }
  if is_field(next_line(lines, 0), "sent:") { return true }

  header = lines.first_items(6)
  header.any(line => is_field(line, "subject:"))
    and header.any(line => is_field(line, "sent:") or is_field(line, "date:"))
}

// Some programs put no > before the lines that follow "On Monday, Ann wrote:", which may be
// wrapped.
fn starts_unmarked_history(lines: [Str], at: Int) -> Bool {
  lines[at].ends_with("wrote:")
    and lines[..at + 1].last_items(2).any(line => line.trim_chars(decoration).cut(' ').0 == "On")
    and not next_line(lines, at).starts_with(">")
}

// The first line after `at` that isn't blank.
fn next_line(lines: [Str], at: Int) -> Str {
  lines[at + 1..].first_where(line => not line.is_empty()) else ""
}

// Whether the subject is a forward's, even after a tag such as [EXTERNAL].
pub fn is_forward(subject: Str) -> Bool {
  (tag, rest) = subject.cut(']')
  title = if tag.starts_with("[") { rest else subject } else { subject }
  is_field(title, "fwd:") or is_field(title, "fw:")
}

fn is_field(line: Str, name: Str) -> Bool {
  line.trim_chars(decoration).first_bytes(name.size).equals_no_case_ascii(name)
}
