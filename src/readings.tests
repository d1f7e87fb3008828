fn skip(line: Int, source: Str, sender: Str, why: Str) -> Reading {
  Reading { line, name: Name { source, sender }, action: :skip(why) }
}

// What's wrong with the file, or "" if nothing is.
fn fault_in(text: Str) -> Text {
  _ = parse(text) catch fault { return "{fault}" }
  ""
}

test "readings are set apart by blank lines, and their fields come in any order" {
  text = "\nSource: box #2\nFrom: Dale\nSkip: withdrawn: 4:30\n\n \t\nSkip: mine\nSource: a.txt"
  saved = "{each("", "\u{feff}")}{text}{each("", "\n", "\n\n")}".replace("\n", each("\n", "\r\n"))
  expect parse(saved)
    == [skip(2, "box #2", "Dale", "withdrawn: 4:30"), skip(7, "a.txt", "", "mine")]
}

test "spaces around a value are ignored, and those inside it are kept" {
  gap = each("", "   ", "\t", "\u{a0}")
  expect parse("\u{feff}Source:{gap}a  b{gap}\nSkip:{gap}no{gap}") == [skip(1, "a  b", "", "no")]
}

test "an empty file has no readings" { expect parse(each("", "\u{feff}", "\n", " \r\n\r\n")) == [] }

test "a reading that breaks the form is faulty at the line where it starts" {
  (reading, problem) = each(
    ("Source: a\nSkip: no\nand more", Problem.not_a_field("and more")),
    ("Source: a\nSkip", Problem.not_a_field("Skip")),
    ("Source: a\nskip: no", Problem.not_a_field("skip: no")),
    ("Source: a\nSkip: no\nNote: hi", Problem.not_a_field("Note: hi")),
    ("Source: a\nSkip: no\nSource: b\nSkip: no", Problem.repeated(:source)),
    ("Source: a\nSkip: no\nSkip: no", Problem.repeated(:skip)),
    ("Source: a\nFrom:\nSkip: no", Problem.empty(:from)),
    ("Source: a\nSkip:  ", Problem.empty(:skip)),
    ("From: Dale\nSkip: no", Problem.no_source),
    ("Source: a\nFrom: Dale\n\nSkip: no", Problem.no_action),
    ("Source: a\nSkip: no\nValid: until 2027-01-07", Problem.skip_with_terms),
    ("Source: a\nValid:", Problem.empty(:valid)),
  )
  expect fault_in("Source: z\nSkip: fine\n\n{reading}\n\nworse") == "line 4: {problem}"
}

test "no line is ignored" (lines: List<(Field?, Text)>) {
  text = lines.map(((field, rest)) => "{field.map(it => "{it.label}: ") else ""}{rest}").join("\n")
  readings = parse(text) catch _ { return }
  fields = readings.sum(reading => if reading.name.sender.is_empty() { 2 } else { 3 })
  expect fields == text.lines().count(line => not unicode.trim(line).is_empty())
}

fn terms_of(fields: Str) -> OwnTerms {
  :settle(own) = parse("Source: a\n{fields}")[0].action else panic("it has no Skip")
  own
}

test "a period is a number of days from any date, or a last day" (start: time.Date, days: Size) {
  expect terms_of("Valid: {days} days from {start}").period == OwnPeriod { start, days }
  expect terms_of("Valid: until {start}").period == OwnPeriod { start, days: 0 }
}

test "any other period is faulty" {
  written = each(
    "30 days",
    "2027-01-07",
    "until",
    "until 2027-02-30",
    "until 1/7/2027",
    "until 2027-01-07 noon",
    "-1 days from 2027-01-07",
    "+1 days from 2027-01-07",
    "1.5 days from 2027-01-07",
    "ten days from 2027-01-07",
    "2 weeks from 2027-01-07",
    "99999999999999999999 days from 2027-01-07",
  )
  expect fault_in("Source: a\nValid: {written}") == "line 1: {Problem.bad_period(written)}"
}
