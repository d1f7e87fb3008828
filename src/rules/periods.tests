// A period has to be one number of calendar days, counted from when the quote was made.
import server/scenarios { CommandResult, write_file }
import ../main { compare, with_tool }
import ../outcomes { ranked_price, start_of, summary }
import ../samples { after_sending, attachment, letter, letter_with, offer, wrapped }
import ../terms

const unclear_validity = "{terms.Doubt.unclear_validity}"

type NearbyDays = Int where -3 <= it <= 3

// In the report

test "a quote is ranked just if its period and its dates are clear" with scenarios {
  with_tool(() => {
    texts = [
      ("Acme", "December 24, 2026\n\nDear Ann,\nTotal: $9,600. This price is good for two weeks."),
      (
        "Best",
        "Total: $10,800. Valid for thirty (30) days.\nOur warranty is good for 365 days.\n"
          + "Accepted by: Jan Smith",
      ),
      ("Crown", "Total: $9,000. Valid for 30 days. Shingle prices are held for 10 days."),
      ("Dale", "Quote date: Nov 1\nTotal: $9,000. Valid for 30 days."),
      ("Elm", "Total: $9,000. Valid for 30 days from our visit on December 1."),
    ]
    for (sender, text) in texts {
      write_file("mail/{sender.first_bytes(1).lower_ascii()}.eml", letter(text, sender))
    }

    expected = """
      2,400 sq ft at 6/12 pitch, with 15% waste, on 2027-01-07

      Ranking, by cost per square after waste
      #  Per square  From  Quoted               Sent        Last day    Source
      1     $400.00  Acme  $9,600.00 in total   2027-01-04  2027-01-07  a.eml
      2     $450.00  Best  $10,800.00 in total  2027-01-04  2027-02-03  b.eml

      Not compared: read these yourself
      From   Source  Why
      Crown  c.eml   it gives more than one validity period: 30 and 10 days
      Dale   d.eml   it has a date of its own that can't be read
      Elm    e.eml   its validity isn't a number of calendar days from when it was sent

      """
    expect compare() == CommandResult { exit_code: 1, stdout: expected }
  })
}

// Its length

test "a period that can't be read isn't passed over for a longer one" {
  expect start_of(letter("Valid for 15-30 days. {offer}")) == "{terms.Doubt.unclear_validity}"
}

test "a quote that also gives a shorter period is never ranked on the longer" {
  count =
    each("5", "six", "twelve", "twenty-one", "forty five", "a few", "3-5", "3 to 5", "two or three")
  span = each("{count} {each("days", "calendar days", "work days", "hrs", "wks")}", "a week")
  words = "Total: $9,000. Valid for 365 days. Shingle prices are {each("good", "held")} for {span}."
  expect ranked_price(letter(words)) == none
}

test "a period isn't read from the end of its number" {
  words = "Total: $9,000, with a {each("twenty-one", "15-30")} day validity."
  expect start_of(letter(words)) == "{terms.Doubt.unclear_validity}"
}

test "the time that the work takes isn't the period" {
  expect start_of(letter("Total: $9,000. It'll take a good two weeks."))
    == "{terms.Doubt.no_validity}"
}

test "a span of time that isn't the quote's neither gives it a period nor puts that in doubt" {
  remark = each(
    "The work takes a good 3 days.",
    "Warranties are good for 365 days.",
    "Permits are valid for six months.",
    "The shingles are good for 25-30 years.",
    "Have a good day.",
    "We can hold a week in March.",
  )
  expect start_of(letter("Total: $9,000. {remark}")) == "{terms.Doubt.no_validity}"
  expect summary(letter("{offer}. {remark}")) == summary(letter(offer))
}

// What it runs from

test "a period that runs from an earlier visit isn't counted from the sent date" with scenarios {
  with_tool(() => {
    words = "Total: $9,500. Valid for 30 days from our visit on December 1, 2026."
    write_file("mail/d.eml", letter(words, "Dale"))
    expected = """
      2,400 sq ft at 6/12 pitch, with 15% waste, on 2027-01-07

      There's no valid quote to rank.

      Not compared: read these yourself
      From  Source  Why
      Dale  d.eml   its validity isn't a number of calendar days from when it was sent

      """
    expect compare() == CommandResult { exit_code: 1, stdout: expected }
  })
}

test "a period that runs from a date of its own isn't counted from the sent date" {
  link = each("from", "of", "beginning", "starting on", "effective", "as of")
  date = each("11/1/2026", "Sunday, November 1, 2026", "the 1st of November")
  expect start_of(letter("Total: $10,800. Valid for 30 days {link} {date}."))
    == "{terms.Doubt.unclear_validity}"
}

test "a period is in doubt exactly when it may run from a date before day 0" (
  dated: NearbyDays,
  visited: NearbyDays,
) {
  period = each("30 days", "thirty (30) calendar days,", "two weeks starting")
  rest = each("our visit on", "today or, if sooner, from", "our visits of 2027-02-01 and")
  lasting = "Valid for {period} from {rest} {after_sending(visited)}."
  priced = "Quote date: {after_sending(dated)}\nTotal: $9,500."
  (note, file) = each((lasting, priced), (priced, lasting), ("", "{priced} {lasting}"))
  day_0 = min(dated, 0)
  expect start_of(letter_with(note, [attachment("q.txt", file)]))
    == if visited < day_0 { unclear_validity } else { "{after_sending(day_0)}" }
}

test "a date counts up to the end of the period's sentence, wherever that wraps" {
  (rest, is_in_doubt) = each(
    ("our visit on Tue. Dec. 1, 2026.", true),
    ("our 9 a.m. visit with Mr. Lee at 12 Elm St. on 12/01/2026.", true),
    ("the day of our walk; that was 1 December 2026.", true),
    ("our visit on {each("December 1", "12/1", "01.12.2026")}.", true),
    ("our Dec. 1 visit.", true),
    ("today, and we can start on January 18.", false),
    ("today for a 6/12 pitch if we may start.", false),
    ("today{each(".", "!")} We visited on December 1, 2026.", false),
    ("today, or from the 4th. We visited on December 1, 2026.", false),
  )
  expect start_of(letter("Total: $9,500. Valid for 30 {wrapped("days from {rest}")}"))
    == if is_in_doubt { unclear_validity } else { "2027-01-04" }
}

test "an earlier date leaves the period alone, unless that may run from it" {
  words = each(
    "Valid for 30 days from today{each("\n", "\n\n", "\n- ")}Per plans dated 11/01/2026",
    "Valid for 30 days, and we worked from plans dated 11/01/2026.",
    "Valid for 30 days\nFrom: Acme, licensed since 3/1/2019",
    "Valid for 30 days. The permit is good for 90 days from its issue on 12/1/2026.",
  )
  expect start_of(letter("Total: $9,500. {words}")) == "2027-01-04"
}
