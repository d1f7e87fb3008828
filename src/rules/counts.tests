// A price with no currency isn't ranked if it may be an area or a count.
import server/scenarios { CommandResult, run_command, write_file }
import ../main { compare, job, save_quotes, with_tool }
import ../outcomes { ranked_price, summary }
import ../samples {
  Thousands, areas_sheet, december, letter, letter_with_sheet, live_file, live_quote,
}

type Column = Int where 1 <= it <= 3

// A total is in doubt if something says that it's a count, unless it has a currency.
fn any_total(thousands: Thousands, is_counted: Bool) -> (Text, Text) {
  number = "{thousands}{each("", ",")}400"
  written = each(number, "${number}", "{number} USD")
  if is_counted and written == number { return (written, "{number} may be an area or a count") }
  (written, "Acme, ${thousands},400.00 in total, 30 days")
}

// The rows of a table whose total is in one of three columns, and what's said of it. The heading of
// one column may be a count's. `label` goes in the total's own cell, or else in the first.
fn any_table(counted: Column, filled: Column, label: Str) -> (List<List<Text>>, Text) {
  (heading, is_count) = each(
    (each("Sq ft", "S.F.", "ft2", "Square footage", "SQUARES", "Area", "Qty.", "Quantity"), true),
    (each("Amount", "Area price"), false),
  )
  (written, expected) = any_total(2, is_count and counted == filled)
  var rows: List<List<Text>> = [
    ["Acme Roofing"],
    [each("Item", ""), "Color", "Price", "Remark"],
    ["House", "", "", "n/a"],
    ["Dumpster", "included", "", ""],
    [if label.is_empty() { "Total:" } else { "" }, "", "", ""],
  ]
  rows[1][counted] = heading
  rows[2][counted] = "20"
  rows[4][filled] = "{label}{written}"
  (rows, expected)
}

// In the report

test "an area or a count isn't ranked as the price" with scenarios {
  with_tool(() => {
    valid = "Valid for 30 days."
    squares = "Item,Color,Squares,Price\nTear-off,,24,1440\nShingles,Gray,24,9960\nTotal,,24,"
    amounts = "Item,Sq ft,Amount\nHouse,2000,9500\nGarage,400,1900\nTotal,,11400"
    write_file("mail/a.eml", letter_with_sheet(areas_sheet, "Acme"))
    write_file("mail/b.eml", letter_with_sheet(squares, "Best"))
    write_file(
      "mail/c.eml",
      letter("Roof area total: 2400\nPrice: 11,400 installed\n{valid}", "Crown"),
    )
    write_file("mail/d.eml", letter("Bundles per square: 3\nOur price is 11,400.\n{valid}", "Dale"))
    write_file("mail/e.eml", letter_with_sheet(amounts, "Eagle"))
    write_file("mail/f.eml", letter("Price per square: 425\n{valid}", "Fox"))
    expected = """
      2,400 sq ft at 6/12 pitch, with 15% waste, on 2027-01-07

      Ranking, by cost per square after waste
      #  Per square  From   Quoted               Sent        Last day    Source
      1     $475.00  Eagle  $11,400.00 in total  2027-01-04  2027-02-03  e.eml > q.csv
      2     $488.75  Fox    $425.00 per square   2027-01-04  2027-02-03  f.eml

      Not compared: read these yourself
      From   Source         Why
      Acme   a.eml > q.csv  2400 may be an area or a count
      Best   b.eml > q.csv  24 may be an area or a count
      Crown  c.eml          2400 may be an area or a count
      Dale   d.eml          3 may be an area or a count

      """
    expect compare() == CommandResult { exit_code: 1, stdout: expected }
  })
}

test "a quote whose price may be an area can still expire" with scenarios {
  with_tool(() => {
    write_file("a.eml", letter("Roof area total: 2400\nValid for 30 days.", date: december))
    expect run_command("a.eml {job}").stdout.lines()[4..] == [
      "Expired",
      "From  Quoted   Sent        Last day    Source",
      "Acme  unclear  2026-12-01  2026-12-31  a.eml",
    ]
  })
}

test "a page's total is judged by its column, and by what can be seen" with scenarios {
  with_tool(() => {
    fields = "Content-Type: text/html\n"
    counted =
      "<tr><th>Item<th>Rate<th>Qty<tr><td>Shingles<td><td>24<tr><td colspan=2><td>Total: 2400"
    priced =
      "<tr><th>Item<th>Qty<th>Amount<tr><td>Shingles<td>24<td>n/a<tr><td><td><td>Total: 11400"
    struck = "<p>Total: <s>$12,000</s> $10,800<p style='display:none'>Total: $9,000"
    valid = "<p>Valid for 30 days."
    write_file("mail/a.eml", letter("<table>{counted}</table>{valid}", "Acme", fields: fields))
    write_file("mail/b.eml", letter("<table>{priced}</table>{valid}", "Best", fields: fields))
    write_file("mail/c.eml", letter("{struck}{valid}", "Crown", fields: fields))
    expected = """
      2,400 sq ft at 6/12 pitch, with 15% waste, on 2027-01-07

      Ranking, by cost per square after waste
      #  Per square  From   Quoted               Sent        Last day    Source
      1     $450.00  Crown  $10,800.00 in total  2027-01-04  2027-02-03  c.eml
      2     $475.00  Best   $11,400.00 in total  2027-01-04  2027-02-03  b.eml

      Not compared: read these yourself
      From  Source  Why
      Acme  a.eml   2400 may be an area or a count

      """
    expect compare() == CommandResult { exit_code: 1, stdout: expected }
  })
}

test "a total in a text or a sheet is ranked unless it's under a count's heading" with scenarios {
  with_tool(() => {
    save_quotes([
      "Item\tSq ft\tRate\nHouse\t2400\t4.75\nTotal:\t2400\t\n",
      "Item      Qty   Amount\nShingles  24    6000\nLabor     1     4800\nTotal:          10800\n",
      "Roof area total (USD): 11400",
    ])
    write_file("mail/d.eml", letter_with_sheet("Unit,sq ft\nColor,gray\nTotal,12000", "Dale"))
    expected = """
      2,400 sq ft at 6/12 pitch, with 15% waste, on 2027-01-07

      Ranking, by cost per square after waste
      #  Per square  From   Quoted               Sent        Last day    Source
      1     $450.00  Best   $10,800.00 in total  2027-01-04  2027-02-03  b.eml
      2     $475.00  Crown  $11,400.00 in total  2027-01-04  2027-02-03  c.eml
      3     $500.00  Dale   $12,000.00 in total  2027-01-04  2027-02-03  d.eml > q.csv

      Not compared: read these yourself
      From  Source  Why
      Acme  a.eml   2400 may be an area or a count

      """
    expect compare() == CommandResult { exit_code: 1, stdout: expected }
  })
}

// By its label

test "a bare price is compared exactly when its own label has no \"area\" or \"bundles\"" (
  thousands: Thousands,
) {
  word = each("Area", "BUNDLES")
  (label, is_counted) = each(
    (each("Roof {word} total", "roof_{word}_total", "{word} 1, approx. total"), true),
    ("{word} for the house, the garage and the two porches at the back (est.) total", true),
    ("We checked the {word}{each(". ", "\n", "\t")}Total", false),
    (each("{word}: 24, total", "{word} 24 sq. Total", "{word} total (USD)"), false),
  )
  (written, expected) = any_total(thousands, is_counted)
  (name, contents) = each(
    ("q.txt", "{label}{each(": ", " = ", ":\n")}{written}"),
    ("q.csv", "\"{label}\",\"{written}\"\nColor,gray\nRep,Bob"),
  )
  expect summary(live_file(name, contents)) == ["a.eml > {name}: {expected}"]
}

test "a count under its label isn't ranked as a rate, or as a repeat of one" {
  words = each("Bundles per square: 3", "Area price: 3\nUnit: SQ", "$3/sf\nArea cost: 3")
  expect summary(live_file("q.txt", words)) == ["a.eml > q.txt: 3 may be an area or a count"]
}

// By its column in a sheet

test "a bare price in a sheet is compared exactly when its column isn't a count's" (
  counted: Column,
  filled: Column,
) {
  (rows, expected) = any_table(counted, filled, "")
  lines = rows.map(row => row.map(cell => "\"{cell.trim_suffix(":")}\"").join(","))
  expect summary(live_file("q.csv", lines.join(each("\n", "\n,,,\n"))))
    == ["a.eml > q.csv: {expected}"]
}

test "a column's heading in a sheet isn't a value, or that of an earlier table" {
  rows = each(
    "Unit,sq ft\nColor,gray\nTotal,11400",
    "Item,Unit,Price\nShingles,sq ft,4.75\nTotal,11400",
    "Item,Qty\nShingles,24\n,\nSummary,Amount\nTotal,11400",
    "Area,Price\nHouse,9500\nTotal,11400",
    "Item,Qty,Price\n,Total,11400\nColor,gray",
  )
  expect summary(live_file("q.csv", rows)) == ["a.eml > q.csv: Acme, $11,400.00 in total, 30 days"]
}

test "a count's heading holds whatever the other headings say" {
  other = each("Rate ($/ft2)", "2027 rate")
  expect summary(live_file("q.csv", "Item,Sq ft,{other}\nHouse,2400,4.75\nTotal,2400,"))
    == ["a.eml > q.csv: 2400 may be an area or a count"]
}

// By its column in an HTML table

test "a bare price in an HTML table is compared exactly when its column isn't a count's" (
  counted: Column,
  filled: Column,
) {
  (rows, expected) = any_table(counted, filled, "Total: ")
  (start, end) = each(("<td>", ""), ("<td><p><b>", "</b></p></td>\n"))
  page = "<table>{rows.map(row => "<tr>{row.map(cell => start + cell + end).join("")}").join("")}"
  expect summary(live_file("q.html", "{each("", "<table><tr><td>Logo<td>")}{page}</table>"))
    == ["a.eml > q.html: {expected}"]
}

test "an HTML cell that spans columns keeps those after it, and a heading stays in its table" {
  headings = "<table><tr><th>Item<th>Rate<th>Sq<br>ft"
  expect summary(live_file("q.html", "{headings}<tr><td colspan=2><td>Total: 2400"))
    == ["a.eml > q.html: 2400 may be an area or a count"]
  rest = each("<tr><td><td colspan=2>", "</table>", "</table><table><tr><td><td><td>")
  expect summary(live_file("q.html", "{headings}{rest}Total: 2400"))
    == ["a.eml > q.html: Acme, $2,400.00 in total, 30 days"]
}

test "a form's field isn't a row of headings" {
  field = each("Area<td>2400 sq ft", "Quantity:<td>24 squares")
  expect summary(live_file("q.html", "<table><tr><td>{field}<tr><td colspan=2>Total: 11400"))
    == ["a.eml > q.html: Acme, $11,400.00 in total, 30 days"]
}

// By its column in a table of text

test "a bare price in a table of text is compared exactly when its column isn't a count's" (
  counted: Column,
  filled: Column,
) {
  (rows, expected) = any_table(counted, filled, "")
  layout = each("tabs", "left", "right")
  text = rows
    .map(row => match layout {
      "tabs" => row.join("\t")
      "left" => row.map(cell => cell.pad_end(16)).join("")
      else => row.map(cell => cell.pad_start(16)).join("")
    })
    .join("\n")
  expect summary(live_file("q.txt", text)) == ["a.eml > q.txt: {expected}"]
}

test "a table of text counts in a message's own text, and a line below it isn't one of its rows" {
  table_text = "Item   Sq ft  Rate\nHouse  2000   4.75\n-----------\nTotal: 2400\n\nValid 30 days"
  message =
    each(letter(table_text), letter("<pre>{table_text}</pre>", fields: "Content-Type: text/html\n"))
  expect summary(message) == ["a.eml: 2400 may be an area or a count"]
  above = each("Item      Qty  Price\nShingles  24   6000", "Area   Price\nHouse  9500", "Area")
  expect ranked_price(live_quote("{above}\nTotal: 11400")) == "$11,400.00 in total"
}
