// A quote isn't ranked if it gives an end before its days run out.
import server/scenarios { CommandResult }
import ../main { compare, save_quotes, with_tool }
import ../outcomes { start_of }
import ../samples { after_sending, form_with, letter, lump_sum, wrapped }
import ../terms

type DaysLeft = Int where -3 <= it <= 33

fn any_time_of_day() -> Text {
  each(
    "",
    "at 5pm on ",
    "at 5 on ",
    "5:00 P.M. ",
    "at 11:59 pm (EST), ",
    "at 17:00 Central Time on ",
    "at 1700 hours our time on ",
    "at 12 noon on ",
    "at midnight ",
    "at five o'clock on ",
    "Tuesday at 5 p.m., ",
    "at the close of business on ",
  )
}

// Its wording

test "a quote isn't ranked after an end that's worded in another way" with scenarios {
  with_tool(() => {
    save_quotes([
      "Total: $9,500. Valid for 30 days, expiring January 5, 2027.",
      "Total: $9,500. Valid for 30 days.\nExpires at 5pm on 01/05/2027.",
      "Total: $9,500. Valid for 30 days.\nMust be accepted by January 5, 2027.",
    ])
    shown = compare()
    expected = """
      2,400 sq ft at 6/12 pitch, with 15% waste, on 2027-01-07

      There's no valid quote to rank.

      Not compared: read these yourself
      From   Source  Why
      Acme   a.eml   it ends on 2027-01-05, before its days run out
      Best   b.eml   it ends on 2027-01-05, before its days run out
      Crown  c.eml   it ends on 2027-01-05, before its days run out

      """
    expect shown == CommandResult { exit_code: 1, stdout: expected }
  })
}

test "an end date counts in ordinary words" {
  expect start_of(letter("{lump_sum} Good thru 1/5/2027."))
    == "it ends on 2027-01-05, before its days run out"
}

test "an end date counts whatever its label, with or without a time of day" (days_left: DaysLeft) {
  end = after_sending(days_left)
  label = each("Expires", "Offer expiring", "Please accept by", "Accepted by:", "Good until")
  expect start_of(letter("{lump_sum} {label} {any_time_of_day()}{end}."))
    == if days_left < 30 { "{terms.Doubt.ends_sooner(end)}" } else { "2027-01-04" }
}

test "an end date counts in any layout, and wherever its line wraps" {
  (label, date) = each(("Accept by", "Jan 5, 2027"), ("Expiring", "5:00 pm on 1/5/2027"))
  message = if each(true, false) {
    form_with(label, date)
  } else {
    letter("{lump_sum} {wrapped("{label} {date}")}")
  }

  expect start_of(message) == "it ends on 2027-01-05, before its days run out"
}

test "an end date with no year puts the period in doubt, whatever its label" {
  label = each("Expires", "Expiring", "Accept by", "Must be accepted by", "Must be accepted by\n")
  expect start_of(letter("{lump_sum} {label} {any_time_of_day()}{each("Jan. 5", "1/5")}."))
    == "{terms.Doubt.unclear_date}"
}

test "a period isn't counted in full if it may end at a time on another day" {
  expect start_of(letter("Total: $9,500. Valid 30 days or until {any_time_of_day()}1/5/2027."))
    == "{terms.Doubt.unclear_validity}"
}

// What isn't an early end

test "a date that doesn't cut a quote's days short leaves it ranked" with scenarios {
  with_tool(() => {
    valid = "Valid for 30 days"
    save_quotes([
      "Total: $9,500. {valid}, expiring February 3, 2027.",
      "Total: $9,600. {valid}.\nWe're renewing the insurance expiring January 31, 2027.",
      "Total: $10,800. {valid} from today, and we can start January 18, 2027.",
      "Total: $11,400. {valid}.\nAccepted by: ________ Date: ________",
    ])
    shown = compare()
    expected = """
      2,400 sq ft at 6/12 pitch, with 15% waste, on 2027-01-07

      Ranking, by cost per square after waste
      #  Per square  From   Quoted               Sent        Last day    Source
      1     $395.83  Acme   $9,500.00 in total   2027-01-04  2027-02-03  a.eml
      2     $400.00  Best   $9,600.00 in total   2027-01-04  2027-02-03  b.eml
      3     $450.00  Crown  $10,800.00 in total  2027-01-04  2027-02-03  c.eml
      4     $475.00  Dale   $11,400.00 in total  2027-01-04  2027-02-03  d.eml

      """
    expect shown == CommandResult { stdout: expected }
  })
}

test "a signature, or a time with no date, isn't an end date" {
  remark = each(
    "Accepted by{each(":", "")} {each("Jan Smith", "April", "______\nMay we start soon?")}",
    "Accepted by: ______\n1-800-555-1234",
    "We accept by phone. January 5, 2027 is open.",
    "It expires at 5pm. January 5, 2027 is open.",
    "It expires at 5pm and we can start January 5, 2027.",
    "Our license expires at noon on January 5, 2027.",
  )
  expect start_of(letter("{remark}\n{lump_sum}")) == "2027-01-04"
}
