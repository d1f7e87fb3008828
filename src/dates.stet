// Finds the dates that a quote gives itself. Without them, an old quote that's mailed again would
// look as if its period had started over.
import time
import ./tokens { Tokens }

pub type OwnDate = issued(time.Date) | ends(time.Date) | unclear

const issue_labels: List<Str> = [
  "quote date", "estimate date", "proposal date", "bid date", "quote dated", "estimate dated",
  "proposal dated", "bid dated",
]

// These have to start a line, since a start date, or the date on the plans, isn't the quote's.
const short_issue_labels: List<Str> = [
  "date of issue", "date issued", "issue date", "date", "dated", "issued on", "issued",
]

const end_labels: List<Str> = [
  "valid until", "valid through", "good until", "good through", "expires on", "expires",
  "expiry date", "expiration date",
]

const weekdays: List<Str> = [
  "monday", "tuesday", "wednesday", "thursday", "friday", "saturday", "sunday",
]

const months: List<Str> = [
  "january", "february", "march", "april", "may", "june", "july", "august", "september", "october",
  "november", "december",
]

pub fn find(tokens: Tokens) -> List<OwnDate> {
  var found = List<OwnDate>()
  for at in 0..tokens.count() {
    issue_end = issue_label_end(tokens, at)
    label_end = issue_end else tokens.after(at, end_labels) else continue
    start = skip_weekday(tokens, tokens.after(label_end, [": |", ":", "|"]) else label_end)
    if not starts_at(tokens, start) { continue }

    found.push(match read(tokens, skip_article(tokens, start)) {
      some(date) => if issue_end is none { :ends(date) } else { :issued(date) }
      none => :unclear
    })
  }

  found
}

fn issue_label_end(tokens: Tokens, at: Int) -> Int? {
  if tokens.starts_line(at) and tokens.after(at, short_issue_labels) is some(end) { return end }
  tokens.after(at, issue_labels)
}

fn skip_weekday(tokens: Tokens, at: Int) -> Int {
  word = tokens.text(at)
  if word.size < 3 or not weekdays.any(weekday => weekday.starts_with(word)) { return at }
  tokens.after(at + 1, [","]) else at + 1
}

fn skip_article(tokens: Tokens, at: Int) -> Int { tokens.after(at, ["the"]) else at }

// Whether what's at `at` looks like a date, even one that can't be read.
pub fn starts_at(tokens: Tokens, at: Int) -> Bool {
  start = skip_article(tokens, at)
  is_month_first = month_of(tokens.text(start)) is not none
  is_number_first = tokens.is_number(start)
    and (tokens.text(start + 1) is "-" | "/"
      or tokens.text(start).count(".") == 2
      or month_of(tokens.text(after_day(tokens, start))) is not none)
  is_month_first or is_number_first
}

// Reads 2027-01-05, 1/5/2027, 1/5/27, January 5th, 2027, 5 Jan 2027 or 5th of January 2027.
fn read(tokens: Tokens, start: Int) -> time.Date? {
  if month_of(tokens.text(start)) is some(month) {
    day = tokens.after(start + 1, ["."]) else start + 1
    return time.Date.of(
      try year_at(tokens, after_day(tokens, day)),
      month,
      try tokens.text(day).to_int(),
    )
  }

  first = try tokens.text(start).to_int()
  next = after_day(tokens, start)
  if month_of(tokens.text(next)) is some(month) {
    return time.Date.of(try year_at(tokens, next + 1), month, first)
  }

  second = try tokens.text(start + 2).to_int()
  if tokens.text(start + 3) != tokens.text(start + 1) { return none }
  if tokens.text(start).size == 4 {
    time.Date.of(first, second, try tokens.text(start + 4).to_int())
  } else {
    time.Date.of(try year_at(tokens, start + 4), first, second)
  }
}

fn after_day(tokens: Tokens, day: Int) -> Int {
  end = tokens.after(day + 1, ["st", "nd", "rd", "th"]) else day + 1
  tokens.after(end, ["of"]) else end
}

fn month_of(word: Str) -> Int? {
  if word.size < 3 { return none }
  1 + (try months.find_where(month => month.starts_with(word)))
}

fn year_at(tokens: Tokens, start: Int) -> Int? {
  digits = tokens.text(tokens.after(start, [",", "."]) else start)
  year = try digits.to_int()
  match digits.size {
    4 => year
    2 if tokens.follows(start, ["/", "-"]) => 2000 + year
    else => none
  }
}
