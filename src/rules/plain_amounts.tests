// A price has to be one plain amount of US dollars.
import server/scenarios { CommandResult, write_file }
import ../cost
import ../main { compare, save_quotes, with_tool }
import ../outcomes { ranked_price, summary }
import ../samples {
  Hundreds, Thousands, Units, letter, letter_with_sheet, live_quote, offer, wrapped,
}

// Ranges, bounds, credits and other currencies

test "a price that isn't plain is listed, but one that's repeated or has extras is ranked"
    with scenarios {
  with_tool(() => {
    extras = "Permit $250\nDumpster $600\nVents $90\nBoots $40\nFlashing $300\nNails $75\nFelt $120"
    save_quotes([
      "Total: $10,000 to $12,000.",
      "Starting at $400 per square.",
      "Total: $9,000 CAD.",
      "$4.50 per sq ft ($450 per square). Our price is $450.",
      "$400 per square.\n{extras}",
    ])
    write_file("mail/f.eml", letter_with_sheet("Item,Total\nReroof,$10,800", "Fox"))
    expected = """
      2,400 sq ft at 6/12 pitch, with 15% waste, on 2027-01-07

      Ranking, by cost per square after waste
      #  Per square  From  Quoted              Sent        Last day    Source
      1     $460.00  Elm   $400.00 per square  2027-01-04  2027-02-03  e.eml
      2     $517.50  Dale  $450.00 per square  2027-01-04  2027-02-03  d.eml

      Notes on the ranking
      1  other amounts in it aren't counted: $250, $600, $90, $40, $300 and 2 more

      Not compared: read these yourself
      From   Source         Why
      Acme   a.eml          the price at $10,000 isn't one plain amount of dollars
      Best   b.eml          the price at $400 isn't one plain amount of dollars
      Crown  c.eml          the price at $9,000 isn't one plain amount of dollars
      Fox    f.eml > q.csv  a row doesn't fit its columns, so an amount may be split at a comma

      """
    expect compare() == CommandResult { exit_code: 1, stdout: expected }
  })
}

test "a part of an amount or of a range isn't ranked as the price" {
  expect ranked_price(
    live_quote(each("Total: $10,000\nto $12,000", "Total: $1.2M", "Total: -$400"))
  ) == none
}

test "no range is ranked, however it's written or wrapped" {
  link = each("-", " to ", " through ", " or ", " ~ ", "/", " \u{2212} ", "\u{2011}", " – ")
  range = each(
    "Total: $10,000{link}$12,000",
    "Total: $10,000{link}USD 12,000",
    "$400{link}$450 per square",
    "400{link}450 dollars per square",
  )
  expect ranked_price(live_quote(wrapped(range))) == none
}

test "no price is ranked if it's only a bound, or in another currency" {
  (before, after) = each(
    ("at least ", ""),
    ("as low as ", ""),
    ("", " and up"),
    ("", " or more"),
    ("", "+"),
    ("CA", ""),
    ("", " (CAD)"),
  )
  expect ranked_price(
    live_quote(wrapped("{before}{each("$400 per square", "$9,000 total")}{after}"))
  ) == none
  expect ranked_price(live_quote("Total: {before}$9,000{after}")) == none
}

test "no credit is ranked" {
  expect ranked_price(live_quote("Total{each(": ", " ", " = ")}{each("-", "\u{2212}")}$400"))
    == none
  expect ranked_price(live_quote("Total: ($400)")) == none
}

test "what only looks like a range or a bound is still ranked" {
  words = each(
    "Option 1 - $450 per square",
    "Permit $90\n- $450 per square",
    "Dumpster $600\n-$450 per square",
    "$450 per square and up to two layers removed",
    "$450 per square + tax",
    "Shingles-$450 per square",
    "Fresno, CA $450 per square",
  )
  expect ranked_price(live_quote(words)) == "$450.00 per square"
  rest = each(", 100% guaranteed\nTo 12 Elm St", " and $500 is due at signing")
  expect ranked_price(live_quote("Total: $9,000{rest}")) == "$9,000.00 in total"
}

// Thousands that are abbreviated, split or set off by a dot

test "an amount in thousands is ranked in full or not at all, and stops a rate" (
  thousands: Thousands,
  hundreds: Hundreds,
) {
  written = each(
    "${thousands}{each(",", " ", "'", "’", "\u{200b},", ",\u{ad}")}{hundreds}00",
    "${thousands}.{hundreds}{each("k", " grand", " thousand")}",
    "$0.{thousands.zero_pad(3)}{hundreds}{each("M", " mil", " million")}",
  )
  dollars = cost.format_cents((thousands * 1000 + hundreds * 100) * 100)
  if ranked_price(live_quote("Total: {written}")) is some(price) {
    expect price == "{dollars} in total"
  }

  expect summary(letter("Reroof {written}. {offer}"))
    == ["a.eml: it gives a rate and also {dollars}"]
}

test "an amount with a dot before its last three digits is only a price if it's a rate" (
  thousands: Thousands,
  units: Units,
) {
  number = "{thousands}.{units.zero_pad(3)}"
  dollars = cost.format_cents((thousands * 1000 + units) * 100)
  unclear = "the price at ${number} isn't one plain amount of dollars"
  (words, expected) = each(
    (each("Total: ${number}", "${number} lump sum", "Total: {number}"), unclear),
    ("Unit: total\nPrice: {number} USD", unclear),
    ("Roof ${number}. Gutters total: $900", "it gives a total and also {dollars}"),
    ("{each("Roof $", "Total ")}{number}. Decking $3/sf", "it gives a rate and also {dollars}"),
    ("Roof ${number}k. Decking $3/sf", "it gives a rate and also {dollars}"),
  )
  expect summary(letter("{words}\nValid for 30 days.")) == ["a.eml: {expected}"]
  expect ranked_price(live_quote("${number} per sq ft"))
    == "${if units % 10 == 0 { number[..number.size - 1] } else { number[..] }} per sq ft"
}

test "a total with any other dot is still ranked" {
  total = each("$10.80", "$10.8001", "$1,000.125")
  expect ranked_price(live_quote("Total: {total}")) == "{total} in total"
  expect ranked_price(live_quote("Total: $1000.125")) == "$1,000.125 in total"
}

test "a dot that may be a thousands comma isn't ranked as a decimal point" with scenarios {
  with_tool(() => {
    save_quotes(["Total: $10.800", "Roof: $11.400\nDecking $3.50 per sq ft.", "$4.125 per sq ft"])
    shown = compare()
    expected = """
      2,400 sq ft at 6/12 pitch, with 15% waste, on 2027-01-07

      Ranking, by cost per square after waste
      #  Per square  From   Quoted            Sent        Last day    Source
      1     $474.38  Crown  $4.125 per sq ft  2027-01-04  2027-02-03  c.eml

      Not compared: read these yourself
      From  Source  Why
      Acme  a.eml   the price at $10.800 isn't one plain amount of dollars
      Best  b.eml   it gives a rate and also $11,400.00

      """
    expect shown == CommandResult { exit_code: 1, stdout: expected }
  })
}
