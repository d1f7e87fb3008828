// Carries a column's heading to its numbers. A table is read as text, which has no columns, so each
// number under a heading such as "Qty" is stamped with a character that says so.
//
// 1. sheets.stet, pages.stet and text_tables.stet each find the rows and cells of their own kind of
//    table. They ask tables.stet for the Heading above a cell, and only that calls `add_to`.
// 2. `Tokens.new` takes the stamps out again, by the other functions here. It gives the same tokens
//    as it would without them, and sets `is_stamped` on each number that had one.
// 3. prices.stet doesn't trust a stamped number to be money, unless it has a currency.

// Unicode keeps this for a program's own use.
const stamp = '\u{fdd0}'
const stamp_text = "{stamp}"

// Puts a stamp before every digit. It can't tell where a number starts, since a page gives its text
// in pieces, as in 2<b>400</b>.
pub fn add_to(text: Str) -> Text {
  var stamped = ""
  for char in text.chars {
    if char is '0'..='9' { stamped.push_char(stamp) }
    stamped.push_char(char)
  }

  stamped
}

pub fn is_stamp(char: Char) -> Bool { char == stamp }

// Whether the character is a stamp inside a number. That has to be dropped, or it would split 2,400
// into a token for each digit. The stamp before the first digit is enough.
pub fn splits_number(before: Str, char: Char) -> Bool {
  is_stamp(char) and before.bytes.last() is some('0'..='9' | ',' | '.')
}

// Returns what's between two tokens without the second one's stamp, which would pass for a space.
pub fn trim(between: Str) -> Str { between.trim_suffix(stamp_text) }
