// Extras and deposits aren't part of the price, and get a note under the ranking.
import server/scenarios { CommandResult }
import ../cost
import ../main { compare, save_quotes, with_tool }
import ../outcomes { ranked_price, summary }
import ../samples { Hundreds, Thousands, letter, live_quote, offer, wrapped }

// Which amounts are extras

test "an extra on one line doesn't make an extra of the next" with scenarios {
  with_tool(() => {
    save_quotes([
      "Rotten decking at $3.50 per sq ft is extra\n$425 per square installed",
      "Decking is extra\n$425 per square",
      "$400 per square. A second layer is an extra\n$45 per square.",
    ])
    shown = compare()
    expected = """
      2,400 sq ft at 6/12 pitch, with 15% waste, on 2027-01-07

      Ranking, by cost per square after waste
      #  Per square  From   Quoted              Sent        Last day    Source
      1     $460.00  Crown  $400.00 per square  2027-01-04  2027-02-03  c.eml
      2     $488.75  Best   $425.00 per square  2027-01-04  2027-02-03  b.eml

      Notes on the ranking
      1  other amounts in it aren't counted: $45

      Not compared: read these yourself
      From  Source  Why
      Acme  a.eml   it gives more than one price: $3.50 per sq ft and $425.00 per square

      """
    expect shown == CommandResult { exit_code: 1, stdout: expected }
  })
}

test "a remark that's complete on its line has no say in the price on the next" {
  remark = "{each("Decking is", "Decking at $3.50 per sq ft is", "Permits are")} "
    + each("extra", "*EXTRA* ", "additional", "more", "a surcharge")
  price = each("$425 per square", "USD 4.25/sf", "$10,800 total", "425 dollars per square")
  (kind, line_break) = each(("plain", "\n"), ("plain", "\r\n"), ("html", "<br>"))
  fields = "Content-Type: text/{kind}\n"
  expect summary(letter("{remark}{line_break}{price}. Valid for 30 days.", fields: fields))
    == summary(letter("{remark}.\n\n{price}. Valid for 30 days."))
}

test "an extra stays one wherever its sentence wraps" {
  lead = each("is an extra", "is an additional", "adds", "is plus")
  expect ranked_price(
    live_quote("$400 per square. {wrapped("A second layer {lead} $45 per square.")}")
  ) == "$400.00 per square"
  expect ranked_price(live_quote("$400 per square. Steep roofs: extra $45 per square."))
    == "$400.00 per square"
}

// The note

test "a note shows all of an abbreviated amount" with scenarios {
  with_tool(() => {
    save_quotes(["Total: $12,000\nDeposit $2.5k\nDumpster $600\nInsured for $1M."])
    shown = compare()
    expected = """
      2,400 sq ft at 6/12 pitch, with 15% waste, on 2027-01-07

      Ranking, by cost per square after waste
      #  Per square  From  Quoted               Sent        Last day    Source
      1     $500.00  Acme  $12,000.00 in total  2027-01-04  2027-02-03  a.eml

      Notes on the ranking
      1  other amounts in it aren't counted: $2,500.00, $600, $1,000,000.00

      """
    expect shown == CommandResult { stdout: expected }
  })
}

test "a note gives an amount's full value, or else all that was written" (
  thousands: Thousands,
  hundreds: Hundreds,
) {
  dollars = cost.format_cents((thousands * 1000 + hundreds * 100) * 100)
  (written, noted) = each(
    ("${thousands},{hundreds}00", "${thousands},{hundreds}00"),
    ("${thousands}.{hundreds}00", "${thousands}.{hundreds}00"),
    ("${thousands}{each(" ", "'", "’")}{hundreds}00{each("", ".00")}", dollars),
    ("{each("$", "USD ")}{thousands}.{hundreds}{each("k", " grand", "\nthousand")}", dollars),
    ("$0.{thousands.zero_pad(3)}{hundreds}{each("M", " mil", " million")}", dollars),
    ("${thousands} {hundreds}00 000", cost.format_cents((thousands * 10 + hundreds) * 10_000_000)),
  )
  expect summary(letter("Total: $999,999. Deposit {written}. Valid for 30 days."))[1..]
    == ["other amounts in it aren't counted: {noted}"]
}

test "a long list of other amounts is cut short" {
  expect summary(letter("{offer}. Items: $1, $2, $3, $4, $5, $6, $7"))[1]
    == "other amounts in it aren't counted: $1, $2, $3, $4, $5 and 2 more"
}
