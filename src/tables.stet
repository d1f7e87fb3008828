// Tells which columns of a table hold areas or counts. Their numbers are stamped, for the reason
// that stamps.stet gives.
import ./labels
import ./measures
import ./stamps
import ./tokens { Tokens }

pub data Cell { column: Int, text: Str }

// What's above a cell: a heading such as "Qty", or any other, or none.
pub type Heading = count | other

// Returns a cell's text, or a piece of it, with its numbers stamped if they're counts.
pub fn Heading.stamp(self, text: Str) -> Text {
  if self == :count { stamps.add_to(text) } else { text }
}

// What the rows that have been read say about those below them.
pub type Headings { count_columns: Set<Int> }

const count_headings: List<Str> = ["squares", "area", "qty", "quantity"]

pub fn Headings.new() -> Headings { Headings { count_columns: Set() } }

// Returns none unless the row has a count's heading.
pub fn Headings.of(row: [Cell]) -> Headings? {
  var headings = Headings()
  headings.read(row)
  if headings.count_columns.is_empty() { none } else { headings }
}

pub fn Headings.above(self, column: Int) -> Heading {
  if @count_columns.has(column) { :count } else { :other }
}

// Any row with no amount may have headings, since there may be a title or another table above it.
// But it may also be one such as "Dumpster, included", so only a price's heading ends a count's.
pub fn Headings.read(edit self, row: [Cell]) {
  if not may_have_headings(row) { return }

  for cell in row {
    words = Tokens(cell.text)
    if is_count_heading(words) { @count_columns.add(cell.column) }
    if is_price_heading(words) { _ = @count_columns.swap_remove(cell.column) }
  }
}

// Whether the cell has just a word such as "Qty", apart from any marks after that.
fn is_count_heading(cell: Tokens) -> Bool {
  end = cell.after(0, measures.square_foot) else cell.after(0, count_headings) else return false
  for at in end..cell.count() {
    if cell.text(at) is not "." | ":" | "¶" { return false }
  }

  true
}

// Whether the cell starts with a word such as "Amount", and has no number of its own.
fn is_price_heading(cell: Tokens) -> Bool {
  if not (labels.price_words.has(cell.text(0)) or cell.text(0) is "total" | "$" | "usd") {
    return false
  }

  for at in 1..cell.count() {
    if cell.is_number(at) { return false }
  }

  true
}

fn may_have_headings(row: [Cell]) -> Bool {
  if row.any(cell => is_amount(cell.text)) { return false }

  // "Area, 2400 sq ft" and "Unit, sq ft" are the fields of a form.
  [label, value] = row.filter(cell => not cell.text.is_blank()) else return true
  words = Tokens(label.text.trim().trim_suffix(":"))
  not (Tokens(value.text).is_number(0) or words.follows(words.count(), ["unit", "units"]))
}

fn is_amount(text: Str) -> Bool {
  text.bytes.any(byte => byte.is_digit()) and not text.bytes.any(byte => byte.is_letter())
}
