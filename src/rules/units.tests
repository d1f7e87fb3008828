// A price is only ranked if it's clearly a total, or a rate per square or per square foot.
import server/scenarios { CommandResult, run_command, write_file }
import ../cost
import ../main { compare, save_quotes, with_tool }
import ../outcomes { ranked_price, summary }
import ../samples {
  AroundTheLimit, Place, attachment, december, letter, letter_with, letter_with_sheet, live_file,
  live_quote, rates_sheet,
}

// A measure, and the unit of a rate for it.
fn any_measure() -> (Text, Text) {
  each(
    (each("Square", "sq", "Sq.", "roofing square"), "per square"),
    (
      each("Square foot", "square-feet", "sq ft", "Sq. Ft.", "SF", "S.F.", "ft2", "ft²"),
      "per sq ft",
    ),
  )
}

// The spellings of a measure

test "a rate isn't ranked in the wrong unit" {
  expect ranked_price(live_quote("$4.50 per sq.-ft.")) == "$4.50 per sq ft"
  expect ranked_price(live_quote(each("$40 per sq yds", "Total: $4.50 sq ft"))) == none
}

test "a rate for any spelling of a measure is ranked in that measure, or not at all" {
  (length, unit) = each(
    (each("ft", "ft.", "fts", "foot", "feet", "f."), "per sq ft"),
    (each("yd", "yds", "yards", "m", "metres", "meters", "inches"), "in no unit"),
  )
  measure =
    "{each("sq", "square")}{each(" ", ". ", "-", ".-", "/", " (", "\u{2011}", " – ")}{length}"
  words = "{each("", "Total: ")}$4.50{each(" per ", "/", " ", " for each ")}{measure}"
  if ranked_price(live_quote(words)) is some(price) { expect price == "$4.50 {unit}" }
}

test "what only looks like another measure changes nothing" {
  rest = each(" - yard cleanup included", "\n- Foot traffic is limited", " (15 ft ladder)")
  expect ranked_price(live_quote("$450 per square{rest}")) == "$450.00 per square"
  expect ranked_price(live_quote("Total: $9,000{each(" for 24 sq", "\nSquare Deal Roofing")}"))
    == "$9,000.00 in total"
  expect ranked_price(live_quote("Qty: 24\nUnit: SQ\nUnit price: $450")) == "$450.00 per square"
}

test "a total isn't ranked as one if it's for each square" {
  words = "Total: $450 {each("sq", "for each square", "for a square", "the square", "p/sq")}"
  expect ranked_price(live_quote(words)) == none
}

test "a line's amount isn't ranked as the price of one of its units" {
  sheet = attachment("q.csv", "Item,Qty,Unit,Amount,Valid days\nReroof,24,SQ,10800,30\n")
  expect ranked_price(letter_with("", [sheet])) == none
}

test "a sheet's price is still read beside a column that says square feet" {
  (row, price) = each(
    ("Qty,Unit,Price\n2400.00,sq ft,4.25", "$4.25 per sq ft"),
    ("Total,Unit\n10800.00,sq ft", "$10,800.00 in total"),
  )
  expect ranked_price(live_file("q.csv", row)) == price
}

// A measure just before the word "total"

test "a measure's total has no clear unit, however it's spelled" {
  before = each("", "Our ", "Option 1: ", "Quote 1042\n", "Unit: total\n", "Unit: square\n\n")
  amount = each(": $450", ": 450", " price is $450", ":\n$450", " | $450 in total")
  expect summary(letter("{before}{any_measure().0} total{amount}\nValid for 30 days."))
    == ["a.eml: it doesn't say whether $450.00 is a total or a rate"]
}

test "a total keeps its unit if the measure is counted or apart, or the amount is a rate" {
  (measure, rate) = any_measure()
  (words, unit) = each(
    ("24{each(" ", "-")}{measure} total: $450", "in total"),
    ("We go by the {measure}\nTotal: $450", "in total"),
    ("We measured in square feet. Total: $450", "in total"),
    ("{measure} total: $450 {rate}", rate),
  )
  expect ranked_price(live_quote(words)) == "$450.00 {unit}"
}

test "a total per measure is never ranked as the job's" {
  (measure, rate) = any_measure()

  // A label such as "per S.F." isn't known as a rate's.
  expect ranked_price(live_quote("{each("Per ", "Price/")}{measure} total: $450"))
    == if measure == "S.F." { none } else { "$450.00 {rate}" }
}

test "a total for a square or a square foot isn't ranked as the job's" with scenarios {
  with_tool(() => {
    save_quotes([
      "Square foot total: $4.50",
      "Square total: $450",
      "2,400 sq ft total: $10,800",
      "We measured in square feet\nTotal: $11,400",
      "Per square total: $450",
    ])
    shown = compare()
    expected = """
      2,400 sq ft at 6/12 pitch, with 15% waste, on 2027-01-07

      Ranking, by cost per square after waste
      #  Per square  From   Quoted               Sent        Last day    Source
      1     $450.00  Crown  $10,800.00 in total  2027-01-04  2027-02-03  c.eml
      2     $475.00  Dale   $11,400.00 in total  2027-01-04  2027-02-03  d.eml
      3     $517.50  Elm    $450.00 per square   2027-01-04  2027-02-03  e.eml

      Not compared: read these yourself
      From  Source  Why
      Acme  a.eml   it doesn't say whether $4.50 is a total or a rate
      Best  b.eml   it doesn't say whether $450.00 is a total or a rate

      """
    expect shown == CommandResult { exit_code: 1, stdout: expected }
  })
}

// A small total in a quote that names a rate

test "a total under $1,000 is compared exactly when no text that's read for it names a rate" (
  cents: AroundTheLimit,
  place: Place,
) {
  (remark, names_a_rate) = each(
    ("Prices are {each("per ", "PER-", "/", "a ")}{any_measure().0}.", true),
    (each("Billed psf", "Billed per 100 sq ft", "Billed per\nsquare", "Unit: SQ"), true),
    ("Billed per square\nYard cleanup is included.", true),
    (each("We measured 2 squares, or 200 sq ft.", "Felt is billed per square yard."), false),
  )
  total = cost.format_cents(cents + 1)
  var texts: List<Text> = ["Valid for 30 days.", "Total: {total}.", "Terms"]
  texts[Int(place)].add("\n\n{remark}")
  expected = if names_a_rate and cents + 1 < 100_000 {
    "it doesn't say whether {total} is a total or a rate"
  } else {
    "Acme, {total} in total, 30 days"
  }

  files = [attachment("q.txt", texts[1]), attachment("terms.txt", texts[2])]
  expect summary(letter_with(texts[0], files)) == ["a.eml > q.txt: {expected}"]
}

test "a rate's unit stops a small total from any cell of a sheet or a table" {
  (name, contents) = each(
    ("q.csv", "Description,Total\nInstalled price per square,$450"),
    ("q.csv", "Total,Per square\n450{each("", ",")}"),
    ("q.html", "<table><tr><th>Item<th>$/sq<tr><td>Total<td>$450</table>"),
  )
  expect summary(live_file(name, contents))
    == ["a.eml > {name}: it doesn't say whether $450.00 is a total or a rate"]
}

test "a rate in earlier mail doesn't stop a small total" {
  expect ranked_price(live_quote("> What do you charge per square?\nTotal: $450"))
    == "$450.00 in total"
}

test "a rate that's called a total isn't ranked as the job's price" with scenarios {
  with_tool(() => {
    valid = "Valid for 30 days."
    write_file("mail/a.eml", letter("Total: $450 installed, per square\n{valid}"))
    write_file("mail/b.eml", letter_with_sheet(rates_sheet, "Best"))
    write_file(
      "mail/c.eml",
      letter_with_sheet("Description,Total price,Unit\nReroof,4.50,per sq ft", "Crown"),
    )
    write_file("mail/d.eml", letter("Total: $450 per square\n{valid}", "Dale"))
    write_file("mail/e.eml", letter("Total: $450 - per square\n{valid}", "Eagle", december))
    expected = """
      2,400 sq ft at 6/12 pitch, with 15% waste, on 2027-01-07

      Ranking, by cost per square after waste
      #  Per square  From  Quoted              Sent        Last day    Source
      1     $517.50  Dale  $450.00 per square  2027-01-04  2027-02-03  d.eml

      Expired
      From   Quoted   Sent        Last day    Source
      Eagle  unclear  2026-12-01  2026-12-31  e.eml

      Not compared: read these yourself
      From   Source         Why
      Acme   a.eml          it doesn't say whether $450.00 is a total or a rate
      Best   b.eml > q.csv  it doesn't say whether $400.00 is a total or a rate
      Crown  c.eml > q.csv  it doesn't say whether $4.50 is a total or a rate

      """
    expect compare() == CommandResult { exit_code: 1, stdout: expected }
  })
}

test "a cover note's \"per square foot\" stops a total up to a cent below $1,000" with scenarios {
  with_tool(() => {
    note = "Extra decking is billed per square foot. Valid for 30 days."
    write_file("mail/a.eml", letter("Total: $850\nValid for 30 days."))
    for (name, sender, total) in [("b", "Best", "$999.99"), ("c", "Crown", "$1,000")] {
      message = letter_with(note, [attachment("q.txt", "Total: {total}")], sender)
      write_file("mail/{name}.eml", message)
    }

    expected = """
      200 sq ft at 6/12 pitch, with 15% waste, on 2027-01-07

      Ranking, by cost per square after waste
      #  Per square  From   Quoted              Sent        Last day    Source
      1     $425.00  Acme   $850.00 in total    2027-01-04  2027-02-03  a.eml
      2     $500.00  Crown  $1,000.00 in total  2027-01-04  2027-02-03  c.eml > q.txt

      Not compared: read these yourself
      From  Source         Why
      Best  b.eml > q.txt  it doesn't say whether $999.99 is a total or a rate

      """
    expect run_command("mail --area 200 --pitch 6 --date 2027-01-07")
      == CommandResult { exit_code: 1, stdout: expected }
  })
}
