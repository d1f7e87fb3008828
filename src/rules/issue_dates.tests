// A period starts at the quote's own date, if that's before it was sent.
import server/scenarios { CommandResult, run_command, write_file }
import ../main { compare, job, save_quotes, with_tool }
import ../outcomes { start_of }
import ../samples { form_with, letter, lump_sum, wrapped }

table Dating | label: Str        | start: Str {
  date       | "Date"            | "2026-11-01"
  quotation  | "Quotation date"  | "2026-11-01"
  of_quote   | "Date of quote"   | "2026-11-01"
  prepared   | "Date prepared"   | "2026-11-01"
  expiration | "Expiration"      | "it ends on 2026-11-01, before its days run out"
  valid_till | "Valid till"      | "it ends on 2026-11-01, before its days run out"
  inspection | "Inspection date" | "2027-01-04"
  loss       | "Date of loss"    | "2027-01-04"
  plans      | "Plans dated"     | "2027-01-04"
}

table NumberPart | text: Str {
  digits         | "114"
  letter         | "Q"
  hyphen         | "-"
  quote_word     | "BID-"
  number_sign    | "No"
  month          | "Dec"
}

type NumberParts = List<NumberPart> where it.size <= 4

// Its label and its layout

test "an old quote that's mailed again has still expired" with scenarios {
  with_tool(() => {
    write_file("a.eml", letter("Date: November 1, 2026\nTotal: $9,000\nValid for 30 days"))
    expect run_command("a.eml {job}").stdout.lines()[4..] == [
      "Expired",
      "From  Quoted              Sent        Last day    Source",
      "Acme  $9,000.00 in total  2027-01-04  2026-12-01  a.eml",
    ]
  })
}

test "an old quote's date counts in an ordinary letterhead" {
  letterhead = each("Quote #1042    Date: 11/1/2026", "November 1, 2026\n\nDear Ann,")
  expect start_of(letter("{letterhead}\n{lump_sum}")) == "2026-11-01"
}

test "what a date means depends on its label, and not on the layout" {
  dating = each(Dating.all)
  date = each("11/1/2026", "Sun. November 1, 2026")
  expect start_of(form_with(dating.label, date)) == dating.start
}

test "what a date in a sentence means doesn't depend on where the line wraps" {
  (sentence, start) = each(
    ("This quote was issued on November 1, 2026.", "2026-11-01"),
    ("Here is estimate #1042 dated 11/1/2026 again.", "2026-11-01"),
    ("Prices will expire on 1/5/2027.", "it ends on 2027-01-05, before its days run out"),
    ("This offer ends Tuesday, January 5, 2027.", "it ends on 2027-01-05, before its days run out"),
    ("We worked from the drawings dated March 1, 2024.", "2027-01-04"),
    ("Thanks for your request for quote dated 11/1/2026.", "2027-01-04"),
    ("This supersedes our earlier bid dated 11/1/2026.", "2027-01-04"),
    ("We saw the roof on November 1, 2026", "2027-01-04"),
  )
  expect start_of(letter("{wrapped(sentence)}\n{lump_sum}")) == start
}

// The quote's number

test "a quote's date counts with letters in its number, or a comma after that" with scenarios {
  with_tool(() => {
    save_quotes([
      "Quote #Q1042 dated 12/01/2026\nTotal: $9,500",
      "Estimate No. 2026-114 dated 12/07/2026\nTotal: $9,500",
      "Quote #1042, dated 12/08/2026\nTotal: $9,500",
      "This replaces quote #Q1041 dated 11/01/2026.\nTotal: $10,800",
      "Per plans #A-2 dated 11/01/2026.\nTotal: $11,400",
    ])
    shown = compare()
    expected = """
      2,400 sq ft at 6/12 pitch, with 15% waste, on 2027-01-07

      Ranking, by cost per square after waste
      #  Per square  From   Quoted               Sent        Last day    Source
      1     $395.83  Crown  $9,500.00 in total   2027-01-04  2027-01-07  c.eml
      2     $450.00  Dale   $10,800.00 in total  2027-01-04  2027-02-03  d.eml
      3     $475.00  Elm    $11,400.00 in total  2027-01-04  2027-02-03  e.eml

      Expired
      From  Quoted              Sent        Last day    Source
      Acme  $9,500.00 in total  2027-01-04  2026-12-31  a.eml
      Best  $9,500.00 in total  2027-01-04  2027-01-06  b.eml

      """
    expect shown == CommandResult { stdout: expected }
  })
}

test "what a date means doesn't depend on how a paper is numbered" (
  before: NumberParts,
  after: NumberParts,
) {
  number = "{before.map(part => part.text).join("")}7{after.map(part => part.text).join("")}"
  numbered = "{each("#", "No. ", "")}{number}{each("", ",")}"
  (words, start) = each(
    ("Quote {numbered} dated", "2026-11-01"),
    ("Our estimate {numbered} was issued on", "2026-11-01"),
    ("Proposal {numbered} Date:", "2026-11-01"),
    ("This replaces our earlier quote {numbered} dated", "2027-01-04"),
    ("Per plans {numbered} dated", "2027-01-04"),
    ("Quote {numbered} per plans dated", "2027-01-04"),
  )
  expect start_of(letter("{words} 11/1/2026\n{lump_sum}")) == start
}

// Dates that aren't the quote's

test "another paper's date doesn't start the period" {
  remark = each("Built per the plans\ndated 3/1/2024.", "This replaces our quote dated 11/1/2026.")
  expect start_of(letter("{remark}\n{lump_sum}")) == "2027-01-04"
}

test "what only looks like a date of the quote's leaves its period alone" {
  remark = each(
    "Accepted: ______   Date: ______\nMay we start soon?",
    "Signature    Date\n1-800-555-1234",
    "Shingles are good to 12/12 pitch",
    "Insurance expiration: 12/31",
    "Per your request\nDecember 1, 2026",
    "License #123 issued 3/1/2019",
  )
  expect start_of(letter("{remark}\n{lump_sum}")) == "2027-01-04"
}
