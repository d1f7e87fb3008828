// Tells what kind of thing a part of a message is, and gets its text.
import extra/mime

pub type Kind = text | sheet | page | message | logo | unknown

pub data UnknownKind {}

pub UnknownKind is Shown {
  fn text(self) -> Text { "only text, CSV and HTML files can be read" }
}

pub fn kind(headers: mime.Headers) -> Kind {
  content_type = headers.content_type()
  if content_type.starts_with("image/") and headers.get("content-id") is not none { return :logo }

  name = (headers.file_name() else "").lower_ascii()
  kind_of(name.cut_last('.').1 else "", content_type)
}

// The extension comes first, since mail programs often send a file under a vague or wrong type.
table kind_of(extension: Str, content_type: Str) -> Kind {
  "txt" or "md"   | _                                    => :text
  "csv" or "tsv"  | _                                    => :sheet
  "html" or "htm" | _                                    => :page
  "eml"           | _                                    => :message
  "pdf"           | _                                    => :unknown
  _               | "text/plain"                         => :text
  _               | "text/csv"                           => :sheet
  _               | "text/html"                          => :page
  _               | "message/rfc822" or "message/global" => :message
  _               | _                                    => :unknown
}

// A wrong accent is harmless, but a damaged transfer encoding could drop a digit, so that fails.
pub fn text(part: mime.Part) -> Text {
  _ = part.decoded_body_strict()
  part.text_lossy()
}
