// A reading's Price and Valid replace what was found.
import server/scenarios { CommandResult, write_file }
import ../main { compare, with_tool }
import ../samples {
  areas_sheet, attachment, cheaper_offer, december, letter, letter_with, letter_with_pdf,
  letter_with_sheet, rates_sheet,
}

// Price and Valid

test "Price replaces all that was found about the price" with scenarios {
  with_tool(() => {
    valid = "Valid for 30 days."
    items = "Tear-off $60 per square\nInstall $340 per square\nDumpster: $850"
    write_file("mail/acme.eml", letter("{items}\n{valid}"))
    write_file(
      "mail/best.eml",
      letter("$425 per square, waste included.\nDeposit: $2,500\n{valid}", "Best"),
    )
    write_file(
      "mail/crown.eml",
      letter("Tear-off $0.6003 per sq ft\nInstall $340.03 per square\n{valid}", "Crown"),
    )
    write_file("mail/dale.eml", letter("$400 per square.\nDumpster: $600.12\n{valid}", "Dale"))
    readings = """
      Source: acme.eml
      From: Acme
      Price: $60 per square + $340 per square + $850 flat

      Source: best.eml
      From: Best
      Price: $425 per square including waste

      Source: crown.eml
      From: Crown
      Price: $0.6003 per sq ft + $340.03 per square

      Source: dale.eml
      From: Dale
      Price: $400 per square + $600.12 flat
      """
    expected = """
      2,400 sq ft at 6/12 pitch, with 15% waste, on 2027-01-07

      Ranking, by cost per square after waste
      #  Per square  From   Quoted                                        Sent        Last day    Source
      1     $425.00  Best   $425 per square including waste               2027-01-04  2027-02-03  best.eml
      2     $460.07  Crown  $0.6003 per sq ft + $340.03 per square        2027-01-04  2027-02-03  crown.eml
      3     $485.01  Dale   $400 per square + $600.12 flat                2027-01-04  2027-02-03  dale.eml
      4     $495.42  Acme   $60 per square + $340 per square + $850 flat  2027-01-04  2027-02-03  acme.eml

      Notes on the ranking
      1  read by hand
      2  read by hand
      3  read by hand
      4  read by hand

      """
    expect compare(readings: readings) == CommandResult { stdout: expected }
  })
}

test "a price of my own may be too large to work out" with scenarios {
  with_tool(() => {
    write_file("mail/a.eml", letter(cheaper_offer))
    shown = compare(readings: "Source: a.eml\nFrom: Acme\nPrice: $900,000,000,000,000 per sq ft")
    expect shown.exit_code == 1
    expect shown.stdout.lines()[6..]
      == ["Acme  a.eml   its cost per square is too large to work out"]
  })
}

test "Valid replaces the periods and dates that were found, and leaves the price" with scenarios {
  with_tool(() => {
    write_file(
      "mail/acme.eml",
      letter("Total: $11,400\nDeposit: $2,000\nValid until January 7, 2027."),
    )
    write_file("mail/best.eml", letter("Total: $10,800\nValid for 30 days.", "Best"))
    write_file("mail/crown.eml", letter("Total: $9,600\nValid for 30 days.", "Crown", december))
    readings = """
      Source: acme.eml
      From: Acme
      Valid: until 2027-01-07

      Source: best.eml
      From: Best
      Valid: 2 days from 2027-01-04

      Valid: 14 days from 2027-01-06
      From: Crown
      Source: crown.eml
      """
    expected = """
      2,400 sq ft at 6/12 pitch, with 15% waste, on 2027-01-07

      Ranking, by cost per square after waste
      #  Per square  From   Quoted               Sent        Last day    Source
      1     $400.00  Crown  $9,600.00 in total   2026-12-01  2027-01-20  crown.eml
      2     $475.00  Acme   $11,400.00 in total  2027-01-04  2027-01-07  acme.eml

      Notes on the ranking
      1  read by hand
      2  other amounts in it aren't counted: $2,000
      2  read by hand

      Expired
      From  Quoted               Sent        Last day    Source
      Best  $10,800.00 in total  2027-01-04  2027-01-06  best.eml

      """
    expect compare(readings: readings) == CommandResult { stdout: expected }
  })
}

test "my own Price and Valid settle a count, a small total and an early end" with scenarios {
  with_tool(() => {
    write_file("mail/a.eml", letter_with_sheet(areas_sheet, "Acme"))
    write_file("mail/b.eml", letter_with_sheet(rates_sheet, "Best"))
    write_file(
      "mail/c.eml",
      letter("Total: $9,500. Valid for 30 days, expiring January 5, 2027.", "Crown"),
    )
    readings = """
      Source: a.eml > q.csv
      From: Acme
      Price: $4.75 per sq ft

      Source: b.eml > q.csv
      From: Best
      Price: $400 per square

      Source: c.eml
      From: Crown
      Valid: until 2027-01-05
      """
    expected = """
      2,400 sq ft at 6/12 pitch, with 15% waste, on 2027-01-07

      Ranking, by cost per square after waste
      #  Per square  From  Quoted           Sent        Last day    Source
      1     $460.00  Best  $400 per square  2027-01-04  2027-02-03  b.eml > q.csv
      2     $546.25  Acme  $4.75 per sq ft  2027-01-04  2027-02-03  a.eml > q.csv

      Notes on the ranking
      1  read by hand
      2  read by hand

      Expired
      From   Quoted              Sent        Last day    Source
      Crown  $9,500.00 in total  2027-01-04  2027-01-05  c.eml

      """
    expect compare(readings: readings) == CommandResult { stdout: expected }
  })
}

// What they leave alone

test "what a reading leaves out stays as it was found, with any doubt" with scenarios {
  with_tool(() => {
    write_file("mail/acme.eml", letter_with_pdf("Our bid is attached. Valid for 30 days.", "Acme"))
    write_file("mail/best.eml", letter_with_pdf("Our bid is attached.", "Best"))
    write_file(
      "mail/crown.eml",
      letter("Date: 2026-12-01\nPrice: $450\nValid for 30 days.", "Crown"),
    )
    write_file("mail/dale.eml", letter("Price: $450", "Dale"))
    write_file("mail/elm.eml", letter("$425 per square.\nDeposit: $2,500", "Elm"))
    readings = """
      Source: acme.eml > bid.pdf
      From: Acme
      Price: $9,000 flat

      Source: best.eml > bid.pdf
      From: Best
      Valid: until 2027-01-06

      Source: crown.eml
      From: Crown
      Price: $450 per square

      Source: dale.eml
      From: Dale
      Price: $450 per square

      Source: elm.eml
      From: Elm
      Valid: until 2027-01-31
      """
    expected = """
      2,400 sq ft at 6/12 pitch, with 15% waste, on 2027-01-07

      There's no valid quote to rank.

      Expired
      From   Quoted           Sent        Last day    Source
      Best   unclear          2027-01-04  2027-01-06  best.eml > bid.pdf
      Crown  $450 per square  2027-01-04  2026-12-31  crown.eml

      Not compared: read these yourself
      From  Source              Why
      Acme  acme.eml > bid.pdf  only text, CSV and HTML files can be read
      Dale  dale.eml            it doesn't say how many days it stays valid
      Elm   elm.eml             it gives a rate and also $2,500.00

      """
    expect compare(readings: readings) == CommandResult { exit_code: 1, stdout: expected }
  })
}

test "a reading changes no other entry of its message, and its note comes last" with scenarios {
  with_tool(() => {
    files = [
      attachment("a.txt", "$400/sq"),
      attachment("b.txt", "$410/sq"),
      attachment("c.pdf", ""),
    ]
    message = letter_with("Permit $90. Valid for 30 days.", files, date: "8 Jan 2027 09:00 -0600")
    write_file("mail/m.eml", message)
    readings =
      "Source: m.eml > b.txt\nFrom: Acme\nPrice: $300 per square\nValid: 1 days from 2027-03-01"
    expect compare(readings: readings).stdout.lines()[4..] == [
      "1     $345.00  Acme  $300 per square     2027-01-08  2027-03-02  m.eml > b.txt",
      "2     $460.00  Acme  $400.00 per square  2027-01-08  2027-02-07  m.eml > a.txt",
      "",
      "Notes on the ranking",
      "1  it was sent after 2027-01-07",
      "1  read by hand",
      "2  it was sent after 2027-01-07",
      "2  other amounts in it aren't counted: $90",
      "",
      "Not compared: read these yourself",
      "From  Source         Why",
      "Acme  m.eml > c.pdf  only text, CSV and HTML files can be read",
    ]
  })
}

// Files that can't be read

test "a PDF is ranked by its reading, with its own sender and sent time" with scenarios {
  with_tool(() => {
    peak = letter_with_pdf("Our bid is attached.", "Peak", "3 Jan 2027 09:00 -0600")
    write_file("mail/acme.eml", letter(cheaper_offer))
    write_file("mail/peak.eml", peak)
    write_file(
      "mail/readings.txt",
      "Source: peak.eml > bid.pdf\nFrom: Peak\nPrice: $11,040 flat\nValid: 30 days from 2026-12-28\n",
    )
    expected = """
      2,400 sq ft at 6/12 pitch, with 15% waste, on 2027-01-07

      Ranking, by cost per square after waste
      #  Per square  From  Quoted              Sent        Last day    Source
      1     $460.00  Peak  $11,040 flat        2027-01-03  2027-01-27  peak.eml > bid.pdf
      2     $460.00  Acme  $400.00 per square  2027-01-04  2027-02-03  acme.eml

      Notes on the ranking
      1  read by hand

      """
    expect compare("--readings mail/readings.txt") == CommandResult { stdout: expected }
  })
}

test "a file that wasn't read keeps its reason until it's ranked or has expired" with scenarios {
  with_tool(() => {
    forwarded = letter_with("", [attachment("bid.txt", cheaper_offer)], subject: "Fwd: Quote")
    (message, name) = each((forwarded, "bid.txt"), (letter_with_pdf(""), "bid.pdf"))
    write_file("mail/a.eml", message)
    reading = "Source: a.eml > {name}\nFrom: Acme"
    valid = "Valid: until 2027-01-07"
    too_little = each(valid, "Price: $9,000 flat", "{valid}\nPrice: $900,000,000,000,000 per sq ft")
    expect compare(readings: "{reading}\n{too_little}") == compare()
    expect compare(readings: "{reading}\n{valid}\nPrice: $9,000 flat").stdout.lines()[4]
      == "1     $375.00  Acme  $9,000 flat  2027-01-04  2027-01-07  a.eml > {name}"
  })
}
