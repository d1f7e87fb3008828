// Finds the dates that a quote gives itself. Without them, an old quote that's mailed again would
// look as if its period had started over.
import time
import ./tokens { Tokens, reach }

pub type QuoteDate = issued(time.Date) | ends(time.Date) | unclear

type Label = issue | expiry

const quote_words: List<Str> = ["quote", "quotation", "estimate", "proposal", "bid"]
const number_signs: List<Str> = ["#", "no .", "no"]
const issue_verbs: List<Str> = ["dated", "issued", "prepared"]

const issue_nouns: List<Str> = [
  "date of issue", "date of quote", "date of quotation", "date of estimate", "date of proposal",
  "date of bid", "date issued", "date prepared", "date quoted", "issue date", "date",
]

// A line may wrap between one of these and its date.
const other_papers: List<Str> = [
  "plan", "plans", "drawings", "specs", "specifications", "addendum", "report", "request", "rfq",
  "letter", "email",
]

const end_labels: List<Str> = [
  "expiry date", "expiration date", "expiry", "expiration", "expires", "expire", "expired",
  "expiring", "offer ends", "valid to", "accept by", "accepted by",
]

const lasting_words: List<Str> = ["valid", "good", "firm", "held"]
const until_words: List<Str> = ["until", "till", "til", "through", "thru"]

const clock_words: List<Str> = [
  "am", "pm", "a . m .", "p . m .", "a . m", "p . m", "noon", "midnight", "o ' clock", "o ’ clock",
  "close of business", "end of business", "end of day", "end of the day",
]

// What may come between a time of day and its date.
const after_clock: List<Str> = [
  ",", "(", ")", "sharp", "local", "standard", "daylight", "time", "eastern", "central", "mountain",
  "pacific", "et", "est", "edt", "ct", "cst", "cdt", "mt", "mst", "mdt", "pt", "pst", "pdt", "akst",
  "akdt", "hst", "utc", "gmt", "in the morning", "in the afternoon", "in the evening", "our time",
  "your time", "hours", "hrs",
]

const weekdays: List<Str> = [
  "monday", "tuesday", "wednesday", "thursday", "friday", "saturday", "sunday",
]

const months: List<Str> = [
  "january", "february", "march", "april", "may", "june", "july", "august", "september", "october",
  "november", "december",
]

pub fn find(tokens: Tokens) -> List<QuoteDate> {
  var found = List<QuoteDate>()

  // Where each cell starts in this line, and in the last one that wasn't blank.
  var cells = List<Int>(), cells_above = List<Int>()
  for at in 0..tokens.count() {
    if labeled_date(tokens, at) is some(stated) { found.push(stated) }
    if not tokens.starts_cell(at) or tokens.text(at) == "¶" { continue }

    if tokens.starts_line(at) or (tokens.starts_line(at - 1) and tokens.text(at - 1) == "|") {
      cells_above = replace(edit cells, [])
    }

    if date_in_cell(tokens, at, cells_above.get(cells.size)) is some(stated) { found.push(stated) }
    cells.push(at)
  }

  found
}

fn Label.on(self, date: time.Date) -> QuoteDate {
  if self == :issue { :issued(date) } else { :ends(date) }
}

// An end may have a time of day before its date.
fn Label.date_start(self, tokens: Tokens, at: Int) -> Int {
  if self == :issue { at } else { skip_time(tokens, at) }
}

// Reads a label that starts at `at`, and the date after it.
fn labeled_date(tokens: Tokens, at: Int) -> QuoteDate? {
  (label, end) = try label_at(tokens, at)
  start = label.date_start(tokens, skip_links(tokens, end))
  if not starts_at(tokens, start) { return none }

  if read(tokens, start) is some((date, _)) { return label.on(date) }
  if is_for_signing(tokens, at, start) { none } else { :unclear }
}

// A line to sign on, and the date beside it, may be left blank. Or it's signed, perhaps by Jan.
fn is_for_signing(tokens: Tokens, label: Int, value: Int) -> Bool {
  match tokens.text(label) {
    "date" => not tokens.starts_line(label) and tokens.starts_line(value)
    "accepted" =>
      (tokens.starts_cell(label) and tokens.starts_line(value)) or is_lone_month(tokens, value)
    else => false
  }
}

// Reads a date that's labeled by the cell above it, or that has a line to itself, as in a letter.
fn date_in_cell(tokens: Tokens, at: Int, above: Int?) -> QuoteDate? {
  if above is some(heading)
      and label_at(tokens, heading) is some((label, label_end))
      and read(tokens, label.date_start(tokens, at)) is some((date, _)) {
    // In a form, the cell above may be followed by a date of its own.
    next = skip_links(tokens, label_end)
    if tokens.starts_cell(next) and not starts_at(tokens, label.date_start(tokens, next)) {
      return label.on(date)
    }
  }

  (date, end) = try read(tokens, at)
  stands_alone = tokens.starts_line(at) and tokens.starts_line(end) and not is_led_up_to(tokens, at)
  if stands_alone { :issued(date) } else { none }
}

// Whether the line before `at` labels what's there, or is a sentence that goes on.
fn is_led_up_to(tokens: Tokens, at: Int) -> Bool {
  last = if tokens.text(at - 1) == "¶" { at - 2 } else { at - 1 }
  goes_on = tokens.text(last) is ":" | "on" | "of" | "from" | "since" | "to" | "by" | "for" | "is"
      | "was"
    or tokens.follows(last + 1, until_words)
    or tokens.follows(last + 1, other_papers)
    or (tokens.text(last) == "," and is_weekday(tokens.text(last - 1)))
  if goes_on { return true }

  for word in reverse last - reach..last + 1 {
    if tokens.text(word) is "date" | "dated" or end_labels.has(tokens.text(word)) { return true }
    if tokens.starts_line(word) { break }
  }

  false
}

// Returns the label that starts at `at`, and where it ends.
fn label_at(tokens: Tokens, at: Int) -> (Label, Int)? {
  if tokens.after(at, end_labels) is some(end) {
    is_another =
      tokens.follows(at, ["insurance", "license", "policy"]) and not tokens.starts_cell(at)
    return if is_another { none } else { (:expiry, end) }
  }

  if lasting_words.has(tokens.text(at)) { return (:expiry, try tokens.after(at + 1, until_words)) }
  if quote_words.has(tokens.text(at)) { return (:issue, try quote_label_end(tokens, at)) }

  // A word before a short label may say whose date it is, as in "start date" and "plans dated".
  if tokens.after(at, issue_nouns) is some(end) {
    return if tokens.starts_cell(at) or not tokens.is_word(at - 1) { (:issue, end) } else { none }
  }

  end = try tokens.after(at, issue_verbs)
  is_of_quote = tokens.starts_cell(at)
    and not tokens.follows(at, other_papers)
    and not tokens.follows(at, quote_words)
  if is_of_quote { (:issue, end) } else { none }
}

// Returns the end of a label such as "quote date", "bid #12 dated" or "estimate was issued".
fn quote_label_end(tokens: Tokens, at: Int) -> Int? {
  if tokens.follows(at, ["request for"]) or is_inside_number(tokens, at) { return none }
  for before in at - 4..at {
    if tokens.text(before) is "replaces" | "replacing" | "supersedes" { return none }
  }

  if tokens.text(at + 1) == "date" { return at + 2 }

  end = number_end(tokens, at + 1) else at + 1

  // The last letter in "quote #12A date" doesn't say whose date it is, as a word would.
  if end > at + 1 and tokens.is_word(end - 1) and not tokens.starts_cell(end) {
    if tokens.after(end, issue_nouns) is some(noun_end) { return noun_end }
  }

  tokens.after(tokens.after(end, ["was"]) else end, issue_verbs)
}

// Whether the word is only a part of a paper's number, as in "plans #BID-12".
fn is_inside_number(tokens: Tokens, at: Int) -> Bool {
  tokens.continues_run(at + 1)
    and (tokens.continues_run(at)
      or tokens.follows(at, number_signs)
      or tokens.follows(at, other_papers))
}

// Returns the end of a quote's number, such as "#Q1042" or "No. 2026-114", and any comma after it.
fn number_end(tokens: Tokens, start: Int) -> Int? {
  first = tokens.after(start, number_signs) else start
  var end = first + 1, has_digit = tokens.is_number(first)
  while tokens.continues_run(end) and not issue_verbs.has(tokens.text(end)) {
    if tokens.is_number(end) { has_digit = true }
    end += 1
  }

  if has_digit { tokens.after(end, [","]) else end } else { none }
}

// Skips what leads from a label to its date. One dot would end the sentence.
fn skip_links(tokens: Tokens, start: Int) -> Int {
  var at = start
  while tokens.text(at) is ":" | "|" | "-" | "=" | "(" | "on"
      or (tokens.text(at) == "." and (tokens.text(at - 1) == "." or tokens.text(at + 1) == ".")) {
    at += 1
  }

  at
}

// Skips a time of day such as "at 5pm CST on", if one starts at `start`.
pub fn skip_time(tokens: Tokens, start: Int) -> Int {
  if starts_at(tokens, start) { return start }

  lead = skip_preamble(tokens, start)
  hour = tokens.after(lead, ["at the", "at", "by the", "by", "@"]) else lead
  var end = hour
  if tokens.is_number(hour)
      or (tokens.is_word(hour) and tokens.after(hour + 1, clock_words) is not none) {
    end += 1
    while end < hour + 5 and tokens.text(end) == ":" and tokens.is_number(end + 1) { end += 2 }
  }

  // A lone number is only an hour after a word such as "at".
  is_time = tokens.after(end, clock_words) is not none or end > hour + 1 or lead < hour < end
  if not is_time { return start }

  for _ in 0..reach {
    end = tokens.after(end, clock_words) else tokens.after(end, after_clock) else break
  }

  skip_links(tokens, end)
}

fn is_weekday(word: Str) -> Bool {
  word.size >= 3 and weekdays.any(weekday => weekday.starts_with(word))
}

// Skips a weekday and "the".
fn skip_preamble(tokens: Tokens, start: Int) -> Int {
  var at = start
  if is_weekday(tokens.text(at)) { at = tokens.after(at + 1, [". ,", ",", "."]) else at + 1 }
  tokens.after(at, ["the"]) else at
}

// Whether what's at `at` looks like a date, even one that can't be read. Three digits are the start
// of a phone number.
pub fn starts_at(tokens: Tokens, at: Int) -> Bool {
  start = skip_preamble(tokens, at)
  is_month_first = month_of(tokens.text(start)) is not none
  is_number_first = tokens.is_number(start)
    and ((tokens.text(start + 1) is "-" | "/" and tokens.text(start).size != 3)
      or tokens.text(start).count(".") == 2
      or month_of(tokens.text(after_day(tokens, start))) is not none)
  is_month_first or is_number_first
}

// Whether a day is named at `at`, even one that can't be read. A pitch or a fraction looks like
// one, so numbers alone need a word such as "on".
pub fn names_a_day(tokens: Tokens, at: Int) -> Bool {
  has_month = [at, after_day(tokens, at)].any(word => month_of(tokens.text(word)) is not none)
  starts_at(tokens, at)
    and not is_lone_month(tokens, at)
    and (has_month or tokens.follows(at, ["on", "dated"]))
}

// With no number after it, a month may be a name or the word "may".
fn is_lone_month(tokens: Tokens, at: Int) -> Bool {
  month_of(tokens.text(at)) is not none
    and not tokens.is_number(tokens.after(at + 1, [".", ",", "the"]) else at + 1)
}

// Reads 2027-01-05, 1/5/2027, 1/5/27, January 5th, 2027, 5 Jan 2027 or 5th of January 2027, and
// returns where it ends.
pub fn read(tokens: Tokens, at: Int) -> (time.Date, Int)? {
  start = skip_preamble(tokens, at)
  if month_of(tokens.text(start)) is some(month) {
    day = tokens.after(start + 1, ["."]) else start + 1
    (year, end) = try year_at(tokens, after_day(tokens, day))
    return (try time.Date.of(year, month, try tokens.text(day).to_int()), end)
  }

  first = try tokens.text(start).to_int()
  next = after_day(tokens, start)
  if month_of(tokens.text(next)) is some(month) {
    (year, end) = try year_at(tokens, next + 1)
    return (try time.Date.of(year, month, first), end)
  }

  second = try tokens.text(start + 2).to_int()
  mark = tokens.text(start + 1)
  if mark is not "-" | "/" or tokens.text(start + 3) != mark { return none }
  if tokens.text(start).size == 4 {
    return (try time.Date.of(first, second, try tokens.text(start + 4).to_int()), start + 5)
  }

  (year, end) = try year_at(tokens, start + 4)
  (try time.Date.of(year, first, second), end)
}

fn after_day(tokens: Tokens, day: Int) -> Int {
  end = tokens.after(day + 1, ["st", "nd", "rd", "th"]) else day + 1
  tokens.after(end, ["of"]) else end
}

fn month_of(word: Str) -> Int? {
  if word.size < 3 { return none }
  1 + (try months.find_where(month => month.starts_with(word)))
}

// Returns the year, and where it ends.
fn year_at(tokens: Tokens, start: Int) -> (Int, Int)? {
  at = tokens.after(start, [",", "."]) else start
  year = try tokens.text(at).to_int()
  match tokens.text(at).size {
    4 => (year, at + 1)
    2 if tokens.follows(start, ["/", "-"]) => (2000 + year, at + 1)
    else => none
  }
}
