// What the report shows.
import server/scenarios { CommandResult, run_command, write_file }
import ../main { compare, job, with_tool }
import ../outcomes { inbox_of, summary }
import ../samples {
  attachment, cheaper_offer, letter, letter_with, letter_with_pdf, live_quote, offer,
}

type NameLength = Int where 1 <= it <= 200

// Its sections and notes

test "quotes in each unit are ranked, and an expired one is listed" with scenarios {
  with_tool(() => {
    write_file("mail/a.eml", letter("$400 per square, valid 30 days", "Acme"))
    write_file("mail/b.eml", letter("$4.00/sq ft, valid 3 days", "Best", "4 Jan 2027 15:30 +0100"))
    write_file("mail/c.eml", letter("Total: $10,800, $500 down. Valid 9 days", "Crown"))
    write_file("mail/old/d.eml", letter("$300 per square, valid 2 days", "Dale"))
    write_file("mail/.DS_Store", "junk")
    expected = """
      2,400 sq ft at 6/12 pitch, with 15% waste, on 2027-01-07

      Ranking, by cost per square after waste
      #  Per square  From   Quoted               Sent        Last day    Source
      1     $450.00  Crown  $10,800.00 in total  2027-01-04  2027-01-13  c.eml
      2     $460.00  Best   $4.00 per sq ft      2027-01-04  2027-01-07  b.eml
      3     $460.00  Acme   $400.00 per square   2027-01-04  2027-02-03  a.eml

      Notes on the ranking
      1  other amounts in it aren't counted: $500

      Expired
      From  Quoted              Sent        Last day    Source
      Dale  $300.00 per square  2027-01-04  2027-01-06  old/d.eml

      """
    expect compare() == CommandResult { stdout: expected }
  })
}

test "a message that gives no quote is listed, and the exit code says so" with scenarios {
  with_tool(() => {
    write_file("a.eml", letter("$400 per square"))
    expected = """
      2,400 sq ft at 6/12 pitch, with 15% waste, on 2027-01-07

      There's no valid quote to rank.

      Not compared: read these yourself
      From  Source  Why
      Acme  a.eml   it doesn't say how many days it stays valid

      """
    expect run_command("a.eml {job}") == CommandResult { exit_code: 1, stdout: expected }
  })
}

test "odd quotes are pointed out" with scenarios {
  with_tool(() => {
    write_file("a.eml", letter("$1/sf, valid 9999999 days", "=?utf-8?Q?=1B[2J?=", "1 Jan 2099"))
    shown = run_command("a.eml {job}").stdout
    expect shown.contains("after 9999") and shown.contains("1  it was sent after 2027-01-07")
    expect not shown.contains("\u{1b}")

    write_file("b.eml", letter("$900,000,000,000,000 total, valid 30 days"))
    huge = run_command("b.eml --area 0.01 --pitch 6 --date 2027-01-07")
    expect huge.exit_code == 1 and huge.stdout.contains("too large to work out")
  })
}

test "of what isn't compared, the costs that are too large come last" with scenarios {
  with_tool(() => {
    huge = "$900,000,000,000,000 per sq ft"
    write_file("mail/a.eml", live_quote(huge))
    write_file("mail/b.eml", letter_with_pdf("Our bid is attached.", "Best"))
    write_file("mail/c.eml", letter(cheaper_offer, "Crown", "soon"))
    write_file("mail/d.eml", letter_with_pdf("Our bid is attached.", "Dale"))
    write_file("mail/e.eml", letter("$400 per square.", "Elm"))
    write_file("mail/notes.txt", "Two valleys and a chimney.\n")
    readings = "Source: b.eml > bid.pdf\nFrom: Best\nPrice: {huge}\nValid: until 2027-01-31\n"
    expected = """
      2,400 sq ft at 6/12 pitch, with 15% waste, on 2027-01-07

      There's no valid quote to rank.

      Not compared: read these yourself
      From   Source           Why
      Crown  c.eml            its sent date is missing or can't be read
      Dale   d.eml > bid.pdf  only text, CSV and HTML files can be read
      Elm    e.eml            it doesn't say how many days it stays valid
             notes.txt        it isn't a mail message with a sender
      Acme   a.eml            its cost per square is too large to work out
      Best   b.eml > bid.pdf  only text, CSV and HTML files can be read

      """
    expect compare(readings: readings) == CommandResult { exit_code: 1, stdout: expected }
  })
}

// Long names

test "a name is cut after 100 characters" with scenarios {
  with_tool(() => {
    (a, b, q) = ("A".repeat(100), "B".repeat(100), "q".repeat(100))
    file = attachment("{q}{"q".repeat(20)}.txt", "Total: $11,400\nValid for 30 days.", "text/plain")
    write_file("mail/a.eml", letter("Total: $10,800\nValid for 30 days.", a))
    write_file("mail/b.eml", letter_with("Attached.", [file], "{b}B"))
    shown = compare()
    expect shown.exit_code == 0
    expect shown.stdout.lines()[3..] == [
      "#  Per square  {"From".pad_end(103)}  Quoted               Sent        Last day    Source",
      "1     $450.00  {a}     $10,800.00 in total  2027-01-04  2027-02-03  a.eml",
      "2     $475.00  {b}...  $11,400.00 in total  2027-01-04  2027-02-03  b.eml > {q}...",
    ]
  })
}

test "a name of any length is shown up to its first 100 characters" (length: NameLength) {
  char = each("x", "ñ", "屋")
  name = char.repeat(each(length, 100, 101))
  shown = if name.char_count() > 100 { "{char.repeat(100)}..." } else { copy name }
  body = each(offer, "Hello")
  (message, expected) = each(
    (letter(body, name), "{shown}: a.eml"),
    (letter(body, name, date: "soon"), "{shown}: a.eml"),
    (letter_with("", [attachment(name, offer, "text/plain")]), "Acme: a.eml > {shown}"),
    (letter_with("", [attachment(name, "%PDF-1.7")]), "Acme: a.eml > {shown}"),
    (letter_with("", [attachment("m.eml", letter(body, name))]), "{shown}: a.eml > m.eml"),
  )
  expect inbox_of(message).items.map(item => match item {
    :quote(quote) => "{quote.sender}: {quote.source}"
    :non_quote(row) => "{row.sender}: {row.source}"
  }) == [expected]
}

test "a long file name still says what kind of file it is" {
  long = "q".repeat(100)
  expect summary(letter_with("", [attachment("{long}.txt", offer)]))
    == ["a.eml > {long}...: Acme, $450.00 per square, 30 days"]
}
