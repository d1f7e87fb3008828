// Gets the text of an HTML message or file, with a line for each paragraph and each table row.
import html
import html/appearance

// What has to be written before the next words.
table Gap   | text: Str {
  nothing   | ""
  space     | " "
  cell      | " | "
  line      | "\n"
  paragraph | "\n\n"
}

pub fn to_text(page: Str) -> Text {
  var text = "", gap = Gap.nothing, source = html.tokenizer(page), is_preformatted = false
  while source.next() is some(token) {
    if token is :start(tag) and tag.name == "pre" { is_preformatted = true }
    if token is :end("pre") { is_preformatted = false }
    match token {
      :start(tag) if is_left_out(tag) => {
        // As in plain text, this shows that what comes next isn't the earlier mail.
        if tag.name == "blockquote" and text.ends_with("wrote:") { text.add("\n>\n") }
        skip_element(edit source, tag.name)
      }
      :start(tag) if tag.name is "td" | "th" => if gap != :paragraph { gap = :cell }
      :start(tag) => gap = widen(gap, tag.name)
      :end(name) => gap = widen(gap, name)
      :text(words) => for char in words.chars {
        if is_preformatted or not char.is_space() {
          text.add(replace(edit gap, :nothing).text)
          text.push_char(char)
        } else if gap == :nothing {
          gap = :space
        }
      }
      :comment(_) => {}
    }
  }

  text
}

// A paragraph at the start of a cell stays on its row. A raised number is set apart, so that the
// cents in $450<sup>00</sup> aren't taken for dollars.
table widen(gap: Gap, tag: Str) -> Gap {
  _          | "tr" or "table" => :paragraph
  :paragraph | _               => gap
  :cell      | _               => gap
  :nothing   | "sup" or "sub"  => :space
  _          | _               => if appearance.separates_words(tag) { :line } else { gap }
}

// Leaves out what a reader wouldn't see, what's struck out, and the earlier mail in a reply.
fn is_left_out(tag: html.Tag) -> Bool {
  if html.is_void(tag.name) or tag.is_self_closing { return false }

  style = appearance.read_style(tag.get("style") else "", tag.get("hidden"))
  tag.name is "script" | "style" | "title" | "blockquote" | "s" | "strike" | "del"
    or style.is_struck
    or style.is_invisible
    or style.is_displayed == false
}

fn skip_element(edit source: html.Tokenizer, name: Str) {
  var depth = 1
  while depth > 0 and source.next() is some(token) {
    if token is :start(tag) and tag.name == name { depth += 1 }
    if token is :end(closed) and closed == name { depth -= 1 }
  }
}
