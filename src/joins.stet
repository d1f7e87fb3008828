// Notices a message that runs on into another. That happens if files are joined, or if a sender's
// Content-Length takes in the next message.
import extra/mbox
import extra/mime
import ./documents
import ./replies

// A letterhead or a reply's earlier mail may have a sender and a date, but doesn't have these.
const transport_fields: List<Str> = ["message-id", "mime-version", "received", "return-path"]

// Whether another message follows this one's text or its last part.
pub fn runs_into_another(message: mime.Part, bytes: [u8]) -> Bool {
  rest = bytes[(message.parts.last()?.end else message.body_start)..]
  if has_separated_message(rest) { return true }
  documents.kind(message.headers) != :message
    and has_header(rest.utf8_lossy(), message.is_multipart)
}

fn has_separated_message(rest: [u8]) -> Bool {
  if not rest.contains("From ") { return false }

  pieces = mbox.parse(concat(["From -\n\n", rest])) catch _ {
    panic("it starts with a separator line")
  }

  pieces.any(piece => mime.Headers.parse(piece.bytes).get("from") is not none)
}

// Looks for a run of fields that's a message's header. Nothing that a sender wrote comes after the
// last part, so there a sender and a date are enough. They also are after a line such as "From
// root".
fn has_header(rest: Str, is_after_parts: Bool) -> Bool {
  var names = Set<Text>(), is_separated = false, is_history = false
  for line in rest.lines() {
    if field_name(line) is some(name) {
      names.add(name.lower_ascii())
      is_header = names.has("from")
        and names.has("date")
        and (is_after_parts or is_separated or transport_fields.any(field => names.has(field)))
      if is_header and not is_history { return true }
    } else if line.is_blank() {
      names = Set()
    } else if names.is_empty() or not line[0].is_space() {
      names = Set()
      is_separated = line.starts_with("From ") and line.words().count() == 2
      is_history = replies.is_history_marker(line)
    }
  }

  false
}

fn field_name(line: Str) -> Str? {
  (name, some(_)) = line.cut(':') else return none
  if name.bytes.all(byte => byte.is_letter() or byte.is_digit() or byte == '-') {
    name
  } else {
    none
  }
}
