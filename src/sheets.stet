// Rewrites a CSV file as labeled lines, which can be read like any other quote.
import csv
import ./amounts
import ./labels
import ./measures
import ./remarks
import ./tables { Cell, Headings }
import ./tokens { Tokens }

pub fn to_text(sheet: Str) -> Text {
  separator = csv.guess_separator(sheet)
  leniency = csv.Leniency { quotes: :allow_bare, trim_around_quotes: true, allow_lone_cr: true }
  rows = csv.rows(csv.repair(sheet, separator, leniency), separator)
  if rows is [header, values] and not header.any(has_digit) {
    if separator == ',' and has_split_amount(values) { fail UnevenRow {} }
    return labeled_columns(header, stamped_rows(rows)[1])
  }

  // The cells after a row's label stay side by side, where a split amount is seen as one.
  if separator == ',' and rows.any(row => has_split_amount(filled_cells(row).first_items(2))) {
    fail UnevenRow {}
  }

  stamped_rows(rows).map(labeled_row).join("\n\n")
}

pub data UnevenRow {}

pub UnevenRow is Shown {
  fn text(self) -> Text {
    "a row doesn't fit its columns, so an amount may be split at a comma"
  }
}

// Stamps the numbers under a heading such as "Qty", while the empty cells still keep their columns.
fn stamped_rows(rows: [List<Text>]) -> List<List<Text>> {
  var headings = Headings(), stamped = List<List<Text>>()
  for row in rows {
    var cells = List<Cell>()
    for column, text in row { cells.push(Cell { column, text }) }
    stamped.push(cells.map(cell => headings.above(cell.column).stamp(cell.text)))
    headings.read(cells)
  }

  stamped
}

fn has_digit(cell: Text) -> Bool { cell.bytes.any(byte => byte.is_digit()) }

// Whether two cells look like the halves of an amount such as $10,800.
fn has_split_amount(cells: [Text]) -> Bool {
  for at in 1..cells.size {
    thousands = cells[at - 1].cut_last('$').1 else continue
    rest = cells[at].bytes
    is_split = 1 <= thousands.size <= 3
      and thousands.bytes.all(byte => byte.is_digit())
      and (rest.find_where(byte => not byte.is_digit()) else rest.size) == 3
    if is_split { return true }
  }

  false
}

fn filled_cells(row: [Text]) -> List<Text> { row.filter(cell => not cell.is_blank()) }

fn labeled_columns(header: [Text], values: [Text]) -> Text {
  if values.size > header.size { fail UnevenRow {} }

  var text = ""
  for at, value in values {
    // Each column gets a line of its own, but an area has to keep its measure.
    field = "{header[at]}: {value}"
    is_area = values.get(at + 1) is some(next) and is_area(Tokens(field), Tokens(next))
    text.add(if is_area { "{field} sq ft\n\n" } else { "{field}\n\n" })
  }

  // A heading may say that the price is a rate, even if the row stops short of it.
  text + header[values.size..].filter(cell => remarks.names_a_rate(Tokens(cell))).join("\n\n")
}

// Whether a field such as "Qty: 2400.00", which would pass for money, is an area by the next cell.
fn is_area(field: Tokens, next_cell: Tokens) -> Bool {
  number = field.count() - 1
  amounts.is_large_with_cents(field.text(number))
    and labels.before(field, number) is none
    and next_cell.after(0, measures.square_foot) is not none
}

// The first cell that's filled in labels the rest.
fn labeled_row(row: List<Text>) -> Text {
  cells = filled_cells(row)
  label = cells.first() else return ""
  "{label}:\t{cells[1..].join("\t")}"
}
