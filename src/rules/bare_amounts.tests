// A number with no dollar sign before it may still be money, and so stop a price.
import server/scenarios { CommandResult, write_file }
import ../cost
import ../main { compare, with_tool }
import ../outcomes { ranked_price, summary }
import ../samples { AroundTheLimit, Thousands, attachment, letter, letter_with, offer }

// A file with a line item and what comes after it on its line, in each way that it may be laid out.
fn line_item(number: Str, rest: Str) -> Text {
  (name, contents) = each(
    ("q.txt", "Roof{each(": ", " ", "\t", "\n")}{number} {rest}\nSquare feet may vary"),
    ("q.html", "<table><tr><td>Roof<td>{number}<td>{rest}</table>"),
    ("q.csv", "Roof,\"{number}\",{rest}\nColor,gray,\nRep,Bob,"),
    ("q.csv", "\"{number}\",{rest}\nColor,gray\nRep,Bob"),
    ("q.csv", "Roof,Remark,Color\n\"{number}\",{rest},gray"),
  )
  attachment(name, contents)
}

test "money with no dollar sign isn't overlooked" with scenarios {
  with_tool(() => {
    valid = "Valid for 30 days."
    sheet = attachment("quote.csv", "Reroof,11400.00\nDecking per sq ft,3.50", "text/csv")
    area = "$400 per square on 2,400.00 sq ft.\nQuote #10423, Austin TX 78701"
    items = "Shingles 7,200.00\nNails 999.99\nTotal: $11,400"
    write_file("mail/a.eml", letter("Roof: 11,400.00\nDecking $3.50 per sq ft.\n{valid}"))
    write_file("mail/b.eml", letter_with("See the sheet.\n{valid}", [sheet]))
    write_file("mail/c.eml", letter("{area}\n{valid}", "Crown"))
    write_file("mail/d.eml", letter("{items}\n{valid}", "Dale"))
    write_file("mail/e.eml", letter("Roof: 11,400.00\nGutters total: $1,200\n{valid}", "Elm"))
    expected = """
      2,400 sq ft at 6/12 pitch, with 15% waste, on 2027-01-07

      Ranking, by cost per square after waste
      #  Per square  From   Quoted               Sent        Last day    Source
      1     $460.00  Crown  $400.00 per square   2027-01-04  2027-02-03  c.eml
      2     $475.00  Dale   $11,400.00 in total  2027-01-04  2027-02-03  d.eml

      Notes on the ranking
      2  other amounts in it aren't counted: $7,200.00

      Not compared: read these yourself
      From  Source             Why
      Acme  a.eml              it gives a rate and also $11,400.00
      Acme  b.eml > quote.csv  it gives a rate and also $11,400.00
      Elm   e.eml              it gives a total and also $11,400.00

      """
    expect compare() == CommandResult { exit_code: 1, stdout: expected }
  })
}

test "a total with no dollar sign before it still stops a side rate" {
  expect summary(letter("Total: 11,400 incl. tax. Decking is $3.50 per sq ft. Valid for 30 days."))
    == ["a.eml: it gives a rate and also $11,400.00"]
}

test "a rate is never ranked beside a large total, however its currency is shown" (
  thousands: Thousands,
) {
  number = "{thousands}{each(",", "")}400{each("", ".00")}"
  label = each("Total", "Grand total:", "Our total price is", "for a lump sum of")
  words = each("{label} {number}{each("", ".", " incl. tax", " USD")}", "Reroof {number}$")
  expect ranked_price(letter("{words}\n{offer}")) == none
}

test "a large number that isn't money doesn't stop a rate" {
  words =
    each("Total: 2,400 sq ft", "Total 2400 SF", "Total of 7,200 nails", "Quote 1042", "Elm 1200 $9")
  expect ranked_price(letter("{words}\n{offer}")) == "$450.00 per square"
}

test "a number with cents counts as it would with a dollar sign, from 1,000 up" (
  cents: AroundTheLimit,
) {
  dollars = cost.format_cents(cents)
  number = dollars.trim_prefix("$").replace(",", each(",", ""))
  file = line_item(number, each("", "installed", "for 2400 sq ft"))
  (price, kind) = each(("$3.50 per sq ft", "rate"), ("$900.00 in total", "total"))
  expect summary(letter_with("{price}. Valid for 30 days.", [file]))
    == if cents >= 100_000 {
      ["a.eml: it gives a {kind} and also {dollars}"]
    } else {
      ["a.eml: Acme, {price}, 30 days"]
    }
}

test "an area isn't money, and nor is a number without exactly two places" {
  (number, rest) = each(
    ("2,400.00", each("sq ft", "Sq. Ft.", "SF", "square feet")),
    (each("11400", "11,400.0", "11,400.000", "555.1234.56"), ""),
  )
  expect summary(letter_with(offer, [line_item(number, rest)])) == summary(letter(offer))
}
