// Splits a quote's text into words, numbers and marks, so that phrases can be matched whatever
// their case, spacing and line wrapping.
import ./stamps

// A word in lower case, a number such as 1,200.50, or one mark. A blank line is the mark ¶.
data Token { text: Text, gap: Gap, is_capitalized: Bool = false, is_stamped: Bool = false }

// What comes before a token. A tab or a run of spaces is wide, and may set columns apart.
type Gap = nothing | hyphen | narrow | wide | line

pub type Tokens { items: List<Token> }

// How many tokens apart a number and the words that describe it may be.
pub const reach = 12

pub fn Tokens.new(text: Str) -> Tokens {
  var items = List<Token>()
  for line in plain(text).lines() {
    first = items.size
    var at = 0, last_end = 0, is_stamped = false
    while line.bytes.decode_char(at) is some((char, size)) {
      end = token_end(line, at) else at + size
      if stamps.is_stamp(char) {
        is_stamped = true
      } else if not is_separator(line, at, char) {
        spelling = if char is '–' | '—' | '\u{2012}' | '\u{2212}' { "-" } else { line[at..end] }
        items.push(Token {
          text: spelling.lower_ascii(),
          gap: if items.size == first { Gap.line } else { gap_of(line[last_end..at]) },
          is_capitalized: char is 'A'..='Z',
          is_stamped: replace(edit is_stamped, false),
        })

        last_end = end
      }

      at = end
    }

    if items.size == first { items.push(Token { text: "¶", gap: :line }) }
  }

  Tokens { items }
}

// Leaves out the characters that can't be seen and the stamps inside a number, and makes every
// hyphen the usual one.
fn plain(text: Str) -> Text {
  var kept = ""
  for char in text.chars {
    match char {
      '\u{ad}' | '\u{200b}'..='\u{200f}' | '\u{2060}' | '\u{feff}' => {}
      _ if stamps.splits_number(kept, char) => {}
      '\u{2010}' | '\u{2011}' => kept.push('-')
      else => kept.push_char(char)
    }
  }

  kept
}

fn gap_of(skipped: Str) -> Gap {
  between = stamps.trim(skipped)
  if between.is_empty() { return :nothing }
  if between == "-" { return :hyphen }
  if between.has('\t') or between.contains("  ") { :wide } else { :narrow }
}

// Returns where the word or the number that starts at `start` ends, or none if neither does.
fn token_end(line: Str, start: Int) -> Int? {
  var end = start
  if line[start].is_letter() {
    while is_letter_at(line, end) { end += 1 }
  } else if line[start].is_digit() {
    while is_digit_at(line, end)
        or (line.get(end) is some(',' | '.') and is_digit_at(line, end + 1)) {
      end += 1
    }
  } else {
    return none
  }

  end
}

// Besides spaces, these are the marks of emphasis, and the hyphens in "lump-sum" and "30-day".
fn is_separator(line: Str, at: Int, char: Char) -> Bool {
  char.is_space()
    or char is '\u{a0}' | '\u{202f}' | '_' | '*'
    or (char == '-'
      and is_letter_at(line, at + 1)
      and not line[at + 1..].starts_with("USD")
      and (is_letter_at(line, at - 1) or is_digit_at(line, at - 1)))
}

fn is_letter_at(line: Str, at: Int) -> Bool { line.get(at) is some(byte) and byte.is_letter() }
fn is_digit_at(line: Str, at: Int) -> Bool { line.get(at) is some(byte) and byte.is_digit() }

pub fn Tokens.count(self) -> Size { @items.size }

// Before the first token and after the last, the text is empty.
pub fn Tokens.text(self, at: Int) -> Str {
  if 0 <= at < @items.size { @items[at].text } else { "" }
}

// The end of the text counts as the start of a line.
fn Tokens.gap(self, at: Int) -> Gap { @items.get(at)?.gap else :line }

pub fn Tokens.starts_line(self, at: Int) -> Bool { @gap(at) == :line }

// Whether the token is joined to the one before it, with no space.
pub fn Tokens.is_joined(self, at: Int) -> Bool { @gap(at) == :nothing }

// Whether the token and the one before it are in one run of letters, digits and hyphens.
pub fn Tokens.continues_run(self, at: Int) -> Bool {
  @gap(at) is :nothing | :hyphen
    and [at - 1, at].all(part => @is_word(part) or @is_number(part) or @text(part) == "-")
}

// Whether the token is the first in a line, or in a column of a table or a form.
pub fn Tokens.starts_cell(self, at: Int) -> Bool {
  @text(at) != "|" and (@gap(at) is :wide | :line or @text(at - 1) == "|")
}

pub fn Tokens.is_word(self, at: Int) -> Bool { is_letter_at(@text(at), 0) }

pub fn Tokens.is_capitalized(self, at: Int) -> Bool { @items.get(at)?.is_capitalized == true }

// Whether the token is a number under a heading such as "Qty". stamps.stet says how that's known.
pub fn Tokens.is_stamped(self, at: Int) -> Bool { @items.get(at)?.is_stamped == true }

pub fn Tokens.is_number(self, at: Int) -> Bool { is_digit_at(@text(at), 0) }

// If one of the phrases starts at `start`, returns where the first such ends. A phrase has a space
// between its tokens.
pub fn Tokens.after(self, start: Int, phrases: [Str]) -> Int? {
  first = @text(start).get(0)
  for phrase in phrases {
    if phrase.get(0) != first { continue }  // This rules out most of them quickly.
    if @after_phrase(start, phrase) is some(end) { return end }
  }

  none
}

fn Tokens.after_phrase(self, start: Int, phrase: Str) -> Int? {
  var at = start
  for word in phrase.split(' ') {
    if @text(at) != word { return none }
    at += 1
  }

  at
}

// Whether one of the phrases comes just before `end`.
pub fn Tokens.follows(self, end: Int, phrases: [Str]) -> Bool {
  phrases.any(phrase => @after_phrase(end - phrase.count(" ") - 1, phrase) is not none)
}
