// Lays the comparison out for the estimator. Every cell goes through `format_table`, which makes a
// sender's control characters safe to print.
import time
import unicode
import ./corrections { SetAside }
import ./cost
import ./ranking { Comparison, Quote }
import ./waste

pub data Report {
  roof: cost.Roof,
  date: time.Date,
  comparison: Comparison,
  set_aside: List<SetAside>,
}

// Whether every message was ranked, listed as expired or set aside.
pub fn Report.is_complete(self) -> Bool { @comparison.not_compared.is_empty() }

pub fn Report.render(self) -> Text {
  claim result.starts_with(@first_line())

  // Each of these sections has a row for each entry of its list, in order.
  claim result.contains(@ranking_section())
  claim result.contains(@expired_section())
  claim result.contains(@not_compared_section())
  claim result.contains(@set_aside_section())

  @first_line()
    + @ranking_section()
    + @notes_section()
    + @expired_section()
    + @not_compared_section()
    + @set_aside_section()
}

fn Report.first_line(self) -> Text {
  // It gives the percentage that this roof's costs are worked out with.
  claim result.ends_with(" pitch, with {@roof.waste_percent()}% waste, on {@date}\n")

  area = @roof.area.text().without_trailing_zeros().with_commas()
  pitch = waste.Pitch { rise: @roof.rise }
  "{area} sq ft at {pitch} pitch, with {@roof.waste_percent()}% waste, on {@date}\n"
}

fn Report.ranking_section(self) -> Text {
  spec entries = @comparison.ranking
  claim entries.is_empty() or any unicode.format_table(rows, _) returned printed {
    result.ends_with(printed) and rows.size == 1 + entries.size and every at, entry in entries {
      rows[1 + at].get(1) == cost.format_cents(entry.cents) and shows(rows[1 + at], entry.quote)
    }
  }

  if @comparison.ranking.is_empty() { return "\nThere's no valid quote to rank.\n" }

  var rows: List<List<Text>> = [["#", "Per square", "From", "Quoted", "Sent", "Last day", "Source"]]
  for at, entry in @comparison.ranking {
    invariant rows.size == 1 + at and every i, done in entries[..at] {
      rows[1 + i].get(1) == cost.format_cents(done.cents) and shows(rows[1 + i], done.quote)
    }

    place: List<Text> = ["{at + 1}", cost.format_cents(entry.cents)]
    rows.push(place + quote_cells(entry.quote))
  }

  section("Ranking, by cost per square after waste", rows, [:right, :right])
}

fn Report.notes_section(self) -> Text {
  var rows = List<List<Text>>()
  for at, entry in @comparison.ranking {
    if entry.quote.sent_on > @date { rows.push(["{at + 1}", "it was sent after {@date}"]) }
    for note in entry.quote.notes { rows.push(["{at + 1}", note]) }
  }

  if rows.is_empty() { "" } else { section("Notes on the ranking", rows, [:right]) }
}

fn Report.expired_section(self) -> Text {
  spec quotes = @comparison.expired
  claim quotes.is_empty() or any unicode.format_table(rows, _) returned printed {
    result.ends_with(printed)
      and rows.size == 1 + quotes.size
      and every at, quote in quotes { shows(rows[1 + at], quote) }
  }

  if @comparison.expired.is_empty() { return "" }

  header: List<List<Text>> = [["From", "Quoted", "Sent", "Last day", "Source"]]
  section("Expired", header + @comparison.expired.map(quote_cells))
}

fn Report.not_compared_section(self) -> Text {
  spec entries = @comparison.not_compared
  claim entries.is_empty() or any unicode.format_table(rows, _) returned printed {
    result.ends_with(printed)
      and rows.size == 1 + entries.size
      and every at, entry in entries { rows[1 + at] == [entry.sender, entry.source, entry.reason] }
  }

  if @is_complete() { return "" }

  var rows: List<List<Text>> = [["From", "Source", "Why"]]
  for entry in @comparison.not_compared { rows.push([entry.sender, entry.source, entry.reason]) }
  section("Not compared: read these yourself", rows)
}

fn Report.set_aside_section(self) -> Text {
  claim @set_aside.is_empty() or any unicode.format_table(rows, _) returned printed {
    result.ends_with(printed)
      and rows.size == 1 + @set_aside.size
      and every at, entry in @set_aside { rows[1 + at] == [entry.sender, entry.source, entry.why] }
  }

  if @set_aside.is_empty() { return "" }

  var rows: List<List<Text>> = [["From", "Source", "Why"]]
  for entry in @set_aside { rows.push([entry.sender, entry.source, entry.why]) }
  section("Set aside", rows)
}

spec fn shows(row: [Text], quote: Quote) -> Bool { row.has(quote.sender) and row.has(quote.source) }

fn quote_cells(quote: Quote) -> List<Text> {
  last_day = quote.last_valid_day().map(day => "{day}") else "after 9999"
  [quote.sender, "{quote.price}", "{quote.sent_on}", last_day, quote.source]
}

fn section(title: Str, rows: [List<Text>], alignments: [unicode.Align] = []) -> Text {
  "\n{title}\n{unicode.format_table(rows, alignments)}"
}
