// A quote whose clear period has ended is listed as expired, whatever else is wrong with it.
import server/scenarios { CommandResult, write_file }
import ../main { compare, with_tool }
import ../samples { december, letter, letter_with, pdf }

const rate_and_total = "Price per square: $400\nTotal: $11,040"

test "a quote that has run out is listed as expired, whatever its price says" with scenarios {
  with_tool(() => {
    write_file("mail/a.eml", letter("{rate_and_total}\nValid for 30 days.", "Acme", december))
    write_file("mail/b.eml", letter("Total: $9,500. Valid for 30 days.", "Best", december))
    write_file(
      "mail/c.eml",
      letter("Same money as last time. Valid for 30 days.", "Crown", december),
    )
    write_file(
      "mail/d.eml",
      letter("$425 per square, waste included. Valid for 30 days.", "Dale", december),
    )
    write_file(
      "mail/e.eml",
      letter("Quote date: 2026-12-01\n$400 per square. Crane $1,500. Valid for 30 days.", "Eave"),
    )
    expected = """
      2,400 sq ft at 6/12 pitch, with 15% waste, on 2027-01-07

      There's no valid quote to rank.

      Expired
      From   Quoted              Sent        Last day    Source
      Acme   unclear             2026-12-01  2026-12-31  a.eml
      Best   $9,500.00 in total  2026-12-01  2026-12-31  b.eml
      Crown  unclear             2026-12-01  2026-12-31  c.eml
      Dale   unclear             2026-12-01  2026-12-31  d.eml
      Eave   unclear             2027-01-04  2026-12-31  e.eml

      """
    expect compare() == CommandResult { stdout: expected }
  })
}

test "an unclear price is left to be read unless its period has clearly ended" with scenarios {
  with_tool(() => {
    write_file("mail/a.eml", letter("{rate_and_total}\nValid for 3 days.", "Acme"))
    write_file("mail/b.eml", letter("{rate_and_total}\nValid for 2 days.", "Best"))
    write_file(
      "mail/c.eml",
      letter("{rate_and_total}\nValid for 10 business days.", "Crown", december),
    )
    expected = """
      2,400 sq ft at 6/12 pitch, with 15% waste, on 2027-01-07

      There's no valid quote to rank.

      Expired
      From  Quoted   Sent        Last day    Source
      Best  unclear  2027-01-04  2027-01-06  b.eml

      Not compared: read these yourself
      From   Source  Why
      Acme   a.eml   it gives more than one price: $400.00 per square and $11,040.00 in total
      Crown  c.eml   it gives more than one price: $400.00 per square and $11,040.00 in total

      """
    expect compare() == CommandResult { exit_code: 1, stdout: expected }
  })
}

test "an unreadable file is still listed when the text that it came with has expired"
    with scenarios {
  with_tool(() => {
    write_file("mail/a.eml", letter_with("See attached. Valid for 2 days.", [pdf("q.pdf")]))
    write_file("mail/b.eml", letter_with("Our price is $9,000. Valid for 2 days.", [pdf("q.pdf")]))
    shown = compare()
    expect shown.exit_code == 1
    expect shown.stdout.lines()[4..] == [
      "Expired",
      "From  Quoted   Sent        Last day    Source",
      "Acme  unclear  2027-01-04  2027-01-06  b.eml",
      "",
      "Not compared: read these yourself",
      "From  Source         Why",
      "Acme  a.eml > q.pdf  only text, CSV and HTML files can be read",
      "Acme  b.eml > q.pdf  only text, CSV and HTML files can be read",
    ]
  })
}
