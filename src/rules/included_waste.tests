// A rate isn't ranked if it may already include waste.
import server/scenarios { CommandResult, write_file }
import ../cost
import ../main { compare, save_quotes, with_tool }
import ../outcomes { read_back, summary }
import ../samples { Place, attachment, letter, letter_with }

table Remark | words: Str                | may_include_waste: Bool {
  included   | "Waste included"          | true
  factor     | "with a 10% WASTE-factor" | true
  last_word  | "includes *waste*"        | true
  surplus    | "surplus waste is ours"   | true
  two_topics | "no waste\n\nRemoval too" | true
  removal    | "Waste\nremoval included" | false
  disposal   | "with waste-disposal"     | false
  added      | "PLUS  waste"             | false
  other_word | "no wasted wastewater"    | false
}

test "a rate that may already include waste isn't charged for it again" with scenarios {
  with_tool(() => {
    valid = "Valid for 30 days."
    write_file("mail/a.eml", letter("$425 per square, waste included. {valid}", "Acme"))
    write_file(
      "mail/b.eml",
      letter("$4.25 per sq ft, includes waste disposal. WASTE is on us. {valid}", "Best"),
    )
    write_file(
      "mail/c.eml",
      letter("$425 per square including waste. Crane $1,500. {valid}", "Crown"),
    )
    expected = """
      2,400 sq ft at 6/12 pitch, with 15% waste, on 2027-01-07

      There's no valid quote to rank.

      Not compared: read these yourself
      From   Source  Why
      Acme   a.eml   its rate may already include waste
      Best   b.eml   its rate may already include waste
      Crown  c.eml   it gives a rate and also $1,500.00

      """
    expect compare() == CommandResult { exit_code: 1, stdout: expected }
  })
}

test "a rate that includes wastage isn't charged for it again" with scenarios {
  with_tool(() => {
    save_quotes(["$425 per square, wastage included.", "$440 per square plus wastage."])
    shown = compare()
    expected = """
      2,400 sq ft at 6/12 pitch, with 15% waste, on 2027-01-07

      Ranking, by cost per square after waste
      #  Per square  From  Quoted              Sent        Last day    Source
      1     $506.00  Best  $440.00 per square  2027-01-04  2027-02-03  b.eml

      Not compared: read these yourself
      From  Source  Why
      Acme  a.eml   its rate may already include waste

      """
    expect shown == CommandResult { exit_code: 1, stdout: expected }
  })
}

test "waste that's added, hauled away, in a total or in earlier mail stops nothing" with scenarios {
  with_tool(() => {
    valid = "Valid for 30 days."
    earlier = "> Please allow for waste. Our budget is $12,000."
    write_file("mail/a.eml", letter("$400 per square plus waste. {valid}", "Acme"))
    write_file("mail/b.eml", letter("$4.10 per sq ft, includes Waste\nRemoval. {valid}", "Best"))
    write_file("mail/c.eml", letter("Total: $11,400, waste included. {valid}", "Crown"))
    write_file("mail/d.eml", letter("$420 per square. {valid}\n\n{earlier}", "Dale"))
    expected = """
      2,400 sq ft at 6/12 pitch, with 15% waste, on 2027-01-07

      Ranking, by cost per square after waste
      #  Per square  From   Quoted               Sent        Last day    Source
      1     $460.00  Acme   $400.00 per square   2027-01-04  2027-02-03  a.eml
      2     $471.50  Best   $4.10 per sq ft      2027-01-04  2027-02-03  b.eml
      3     $475.00  Crown  $11,400.00 in total  2027-01-04  2027-02-03  c.eml
      4     $483.00  Dale   $420.00 per square   2027-01-04  2027-02-03  d.eml

      """
    expect compare() == CommandResult { stdout: expected }
  })
}

test "waste in the cover note stops an attached rate" {
  file = attachment("quote.txt", "$425 per square")
  expect summary(letter_with("Waste is included. Valid for 30 days.", [file]))
    == ["a.eml > quote.txt: its rate may already include waste"]
}

test "a rate is compared exactly when no text that's read for it may include waste" (
  price: cost.Price,
  remarks: List<(Remark, Place)>,
) {
  var texts: List<Text> = ["Valid for 30 days", "We quote {price}", "Terms"]
  ending = each("e", "age")
  for (remark, place) in remarks {
    words = remark.words.replace("aste", "ast{ending}").replace("ASTE", "AST{ending.upper_ascii()}")
    texts[Int(place)].add(". {words}")
  }

  is_stopped = price.unit != :total and remarks.any(((remark, _)) => remark.may_include_waste)
  expected = if is_stopped { "its rate may already include waste" } else { read_back(price) }

  files = [attachment("q.txt", texts[1]), attachment("terms.txt", texts[2])]
  expect summary(letter_with(texts[0], files)) == ["a.eml > q.txt: {expected}"]
}
