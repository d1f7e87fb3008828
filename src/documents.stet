// Tells what kind of thing a part of a message is, and gets its text.
import extra/mime
import ./pages
import ./sheets
import ./text_tables

pub type Kind = text | sheet | page | message | unknown

pub data UnknownKind {}

pub UnknownKind is Shown {
  fn text(self) -> Text { "only text, CSV and HTML files can be read" }
}

pub fn kind(headers: mime.Headers) -> Kind {
  name = (headers.file_name() else "").lower_ascii()
  kind_of(name.cut_last('.').1 else "", headers.content_type())
}

// The message's attachments, without the pictures that are embedded in its text, such as logos.
pub fn files(message: mime.Part) -> List<mime.Part> {
  page = message.body_parts("text/html").map(part => part.text_lossy()).join("")
  message.attachments().filter(part => not is_embedded(part.headers, page))
}

// Some mail programs give an id to every attachment, so that isn't enough to go by.
fn is_embedded(headers: mime.Headers, page: Str) -> Bool {
  if not headers.content_type().starts_with("image/") { return false }

  id = headers.get_text("content-id") else return false
  disposition = (headers.get_text("content-disposition") else "").lower_ascii()
  not disposition.starts_with("attachment")
    or page.contains("cid:{id.trim_prefix("<").trim_suffix(">")}")
}

// The extension comes first, since mail programs often send a file under a vague or wrong type.
table kind_of(extension: Str, content_type: Str) -> Kind {
  "txt" or "md"   | _                                    => :text
  "csv" or "tsv"  | _                                    => :sheet
  "html" or "htm" | _                                    => :page
  "eml"           | _                                    => :message
  "pdf"           | _                                    => :unknown
  _               | "text/plain"                         => :text
  _               | "text/csv"                           => :sheet
  _               | "text/html"                          => :page
  _               | "message/rfc822" or "message/global" => :message
  _               | _                                    => :unknown
}

// Returns a part of any kind that can be read as the plain text that quotes are looked for in.
pub fn text(part: mime.Part, part_kind: Kind) -> Text {
  match part_kind {
    :text => text_tables.to_text(decoded(part))
    :sheet => sheets.to_text(decoded(part))
    :page => pages.to_text(decoded(part))
    :message | :unknown => fail UnknownKind {}
  }
}

// A wrong accent is harmless, but a damaged transfer encoding could drop a digit, so that fails.
fn decoded(part: mime.Part) -> Text {
  _ = part.decoded_body_strict()
  part.text_lossy()
}
