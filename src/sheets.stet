// Rewrites a CSV file as labeled lines, which can be read like any other quote.
import csv

pub fn to_text(sheet: Str) -> Text {
  separator = csv.guess_separator(sheet)
  leniency = csv.Leniency { quotes: :allow_bare, trim_around_quotes: true, allow_lone_cr: true }
  rows = csv.rows(csv.repair(sheet, separator, leniency), separator)
  if rows is [header, values] and not header.any(has_digit) {
    return labeled_columns(header, values)
  }

  rows.map(labeled_row).join("\n\n")
}

pub data UnevenRow {}

pub UnevenRow is Shown {
  fn text(self) -> Text {
    "a row doesn't fit its columns, so an amount may be split at a comma"
  }
}

fn has_digit(cell: Text) -> Bool { cell.bytes.any(byte => byte.is_digit()) }

fn labeled_columns(header: [Text], values: [Text]) -> Text {
  if values.size > header.size { fail UnevenRow {} }

  var text = ""
  for at, value in values { text.add("{header[at]}: {value}\n\n") }
  text
}

// The first cell that's filled in labels the rest.
fn labeled_row(row: List<Text>) -> Text {
  cells = row.filter(cell => not cell.is_blank())
  label = cells.first() else return ""
  "{label}:\t{cells[1..].join("\t")}"
}
