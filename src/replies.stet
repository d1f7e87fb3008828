// Separates what a message's sender wrote from the earlier mail that it repeats. A price in that
// has another author and another date, so reading it could bring an expired quote back to life.

const decoration = ascii_set("-* ")

pub fn own_text(body: Str) -> Text {
  lines = body.lines().map(line => line.trim())
  var kept = ""
  for at, line in lines {
    if starts_history(lines[at..]) { break }
    kept.add(if line.starts_with(">") { "\n" } else { "{line}\n" })
  }

  kept
}

fn starts_history(lines: [Str]) -> Bool {
  first = lines[0].trim_chars(decoration).lower_ascii()
  if first is "original message" | "forwarded message" | "begin forwarded message:" { return true }

  // Outlook repeats the earlier message's header, with nothing to mark it.
  header = lines.first_items(6)
  is_field(lines[0], "from:")
    and header.any(line => is_field(line, "subject:"))
    and header.any(line => is_field(line, "sent:") or is_field(line, "date:"))
}

fn is_field(line: Str, name: Str) -> Bool {
  line.trim_chars(decoration).first_bytes(name.size).equals_no_case_ascii(name)
}
