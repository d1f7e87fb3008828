// Finds where a text says how many days its quote stays valid.
import time
import ./dates
import ./sentences
import ./tokens { Tokens, reach }

// A period is unclear if it can't be counted in calendar days from the day that it was sent.
pub type Period = days(Size) | unclear

const keywords: List<Str> = [
  "valid", "validity", "good", "firm", "hold", "holds", "held", "honor", "honored", "expire",
  "stands", "expires", "expiry", "expiration",
]

// What may come between a keyword and its number.
const fillers: List<Str> = [
  ":", "=", "-", "|", "(", ")", "a", "after", "days", "for", "in", "is", "next", "of", "only",
  "period", "price", "quote", "the", "this", "to", "up",
]

const date_links: List<Str> = [
  "from", "after", "of", "as of", "starting", "beginning", "effective", "until", "through",
]

// What may come between a period and the word "from".
const before_from: List<Str> = [
  ",", "(", ")", "-", "beginning", "counted", "counting", "effective", "only", "running",
  "starting", "validity",
]

// These have periods of their own, which aren't the quote's.
const other_subjects: List<Str> = [
  "warranty", "warranties", "guarantee", "guarantees", "insurance", "license", "licenses", "permit",
  "permits",
]

// A period with one of these isn't read, but it mustn't be overlooked.
const other_counts: List<Str> = [
  "six", "eight", "nine", "eleven", "twelve", "thirteen", "sixteen", "seventeen", "eighteen",
  "nineteen", "forty", "fifty", "seventy", "eighty", "hundred", "couple", "few", "several",
]

const other_units: List<Str> = [
  "business", "working", "work days", "hour", "hours", "hr", "hrs", "wk", "wks", "month", "months",
]

table spelled_number(word: Str) -> Size? {
  "one"      => 1
  "two"      => 2
  "three"    => 3
  "four"     => 4
  "five"     => 5
  "seven"    => 7
  "ten"      => 10
  "fourteen" => 14
  "fifteen"  => 15
  "twenty"   => 20
  "thirty"   => 30
  "sixty"    => 60
  "ninety"   => 90
  else       => none
}

pub fn find(tokens: Tokens) -> List<Period> {
  var periods = List<Period>()
  for at in 0..tokens.count() {
    if period_at(tokens, at) is some(period) { periods.push(period) }
  }

  periods
}

// Finds the dates that a period may run from, which are those in the rest of a sentence such as
// "valid for 30 days from our visit on December 1, 2026". One that can't be read is none.
pub fn find_starts(tokens: Tokens) -> List<time.Date?> {
  var starts = List<time.Date?>(), at = 0
  while at < tokens.count() {
    from = from_after_period(tokens, at)
    at = if from is some(word) { add_dates(edit starts, tokens, word) } else { at + 1 }
  }

  starts
}

// Returns where the word "from" is, if it follows a period whose number is at `number`.
fn from_after_period(tokens: Tokens, number: Int) -> Int? {
  if not tokens.is_number(number) and not tokens.is_word(number) { return none }

  var at = unit_after(tokens, number) + 1
  while at < number + reach and before_from.has(tokens.text(at)) { at += 1 }
  if tokens.text(at) != "from" or period_at(tokens, number) is none { return none }

  is_letterhead = tokens.starts_line(at) and tokens.text(at + 1) == ":"
  if is_letterhead { none } else { at }
}

// Adds the dates in the rest of the sentence, and returns where that ends.
fn add_dates(edit starts: List<time.Date?>, tokens: Tokens, from: Int) -> Int {
  // A date with no year may be a later one, as in "from today, and we can start January 18". So it
  // only counts in the same clause as a "from".
  var at = from + 1, is_same_clause = true
  while at < tokens.count() and not sentences.starts_at(tokens, at) {
    if dates.read(tokens, at) is some((date, end)) {
      starts.push(date)
      at = end
      continue
    }

    if is_same_clause and dates.names_a_day(tokens, at) { starts.push(none) }
    if tokens.text(at) == "from" { is_same_clause = true }
    if tokens.text(at) is "," | ";" | "and" and tokens.text(at + 1) != "on" {
      is_same_clause = false
    }

    at += 1
  }

  at
}

fn unit_after(tokens: Tokens, number: Int) -> Int {
  tokens.after(number + 1, [") calendar", "calendar", ")"]) else number + 1
}

fn is_spelled(word: Str) -> Bool { spelled_number(word) is not none or other_counts.has(word) }
fn is_count(tokens: Tokens, at: Int) -> Bool { tokens.is_number(at) or is_spelled(tokens.text(at)) }

// Returns none if the number at `at` isn't the quote's validity period.
fn period_at(tokens: Tokens, at: Int) -> Period? {
  if not is_count(tokens, at) and not tokens.follows(at + 1, ["for a"]) { return none }

  unit = unit_after(tokens, at)
  keyword = keyword_before(tokens, at)
  has_keyword_after = tokens.text(unit + 1) == "validity" and not tokens.starts_line(unit + 1)
  if keyword is none and not has_keyword_after { return none }

  if has_other_subject(tokens, at) { return none }

  days_each = match tokens.text(unit) {
    "day" | "days" => 1
    "week" | "weeks" => 7
    _ if tokens.after(unit, other_units) is not none => return :unclear
    _ if is_days_field(tokens, try keyword, at) => 1
    else => return if starts_longer_count(tokens, at) { :unclear } else { none }
  }

  if names_a_date(tokens, unit) or ends_longer_count(tokens, at) { return :unclear }

  word = tokens.text(at)
  count = spelled_number(word) else word.to_int() else return :unclear
  total = count.checked_mul(days_each) else return :unclear
  :days(Size.of(total) else return :unclear)
}

// Whether a number goes on before it gets to its unit, as in "15-30 days" and "twenty-one days".
fn starts_longer_count(tokens: Tokens, number: Int) -> Bool {
  if not is_count(tokens, number) { return false }

  for at in number + 1..number + 5 {
    if tokens.text(at) is "calendar" | "day" | "days" | "week" | "weeks" { return true }
    if tokens.after(at, other_units) is not none { return true }
    if not is_count(tokens, at) and tokens.text(at) is not "-" | "to" | "or" | "of" { break }
  }

  false
}

fn ends_longer_count(tokens: Tokens, number: Int) -> Bool {
  is_spelled(tokens.text(number - 1))
    or (tokens.text(number - 1) == "-"
      and tokens.is_number(number - 2)
      and tokens.is_joined(number))
}

fn keyword_before(tokens: Tokens, number: Int) -> Int? {
  for at in reverse number - reach..number {
    word = tokens.text(at)
    if tokens.follows(at + 1, ["a good"]) { return none }
    if keywords.has(word) { return at }

    // A contract spells a number out and then repeats it, as in "thirty (30) days".
    is_repeated = at >= number - 3 and tokens.text(number - 1) == "(" and is_spelled(word)
    if not fillers.has(word) and not is_repeated { return none }
  }

  none
}

// Whether the unit is in the label, as in "Valid days: 30" and "Days valid: 30".
fn is_days_field(tokens: Tokens, keyword: Int, number: Int) -> Bool {
  first = if tokens.starts_line(keyword) { keyword } else { keyword - 1 }
  for at in first..number {
    if tokens.text(at) == "days" { return tokens.starts_line(number + 1) }
  }

  false
}

fn has_other_subject(tokens: Tokens, number: Int) -> Bool {
  for at in reverse number - reach..number {
    word = tokens.text(at)
    if other_subjects.has(word) { return true }
    if word is "." | ";" | "¶" | "quote" | "price" | "bid" | "offer" { return false }
    if tokens.starts_line(at) and keywords.has(word) and not tokens.follows(at, ["is", ":"]) {
      return false
    }
  }

  false
}

// Whether the period goes on to a date of its own, as in "30 days from December 1".
fn names_a_date(tokens: Tokens, unit: Int) -> Bool {
  link = tokens.after(unit + 1, [", or", "or", ",", "("]) else unit + 1
  date = tokens.after(link, date_links) else return false
  dates.starts_at(tokens, dates.skip_time(tokens, tokens.after(date, ["on", "from"]) else date))
}
