import ./samples { is_dotted_total }

fn skip(line: Int, source: Str, sender: Str, why: Str) -> Reading {
  Reading { line, name: Name { source, sender }, action: :skip(why) }
}

// What's wrong with the file, or "" if nothing is.
fn fault_in(text: Str) -> Text {
  _ = parse(text) catch fault { return "{fault}" }
  ""
}

test "readings are set apart by blank lines, and their fields come in any order" {
  text = "\nSource: box #2\nFrom: Dale\nSkip: withdrawn: 4:30\n\n \t\nSkip: mine\nSource: a.txt"
  saved = "{each("", "\u{feff}")}{text}{each("", "\n", "\n\n")}".replace("\n", each("\n", "\r\n"))
  expect parse(saved)
    == [skip(2, "box #2", "Dale", "withdrawn: 4:30"), skip(7, "a.txt", "", "mine")]
}

test "spaces around a value are ignored, and those inside it are kept" {
  gap = each("", "   ", "\t", "\u{a0}")
  expect parse("\u{feff}Source:{gap}a  b{gap}\nSkip:{gap}no{gap}") == [skip(1, "a  b", "", "no")]
}

test "an empty file has no readings" { expect parse(each("", "\u{feff}", "\n", " \r\n\r\n")) == [] }

test "a reading that breaks the form is faulty at the line where it starts" {
  (reading, problem) = each(
    ("Source: a\nSkip: no\nand more", Problem.not_a_field("and more")),
    ("Source: a\nSkip", Problem.not_a_field("Skip")),
    ("Source: a\nskip: no", Problem.not_a_field("skip: no")),
    ("Source: a\nSkip: no\nNote: hi", Problem.not_a_field("Note: hi")),
    ("Source: a\nSkip: no\nSource: b\nSkip: no", Problem.repeated(:source)),
    ("Source: a\nSkip: no\nSkip: no", Problem.repeated(:skip)),
    ("Source: a\nFrom:\nSkip: no", Problem.empty(:from)),
    ("Source: a\nSkip:  ", Problem.empty(:skip)),
    ("From: Dale\nSkip: no", Problem.no_source),
    ("Source: a\nFrom: Dale\n\nSkip: no", Problem.no_action),
    ("Source: a\nSkip: no\nValid: until 2027-01-07", Problem.skip_with_terms),
    ("Source: a\nPrice: $9 flat\nSkip: no", Problem.skip_with_terms),
    ("Source: a\nValid:", Problem.empty(:valid)),
  )
  expect fault_in("Source: z\nSkip: fine\n\n{reading}\n\nworse") == "line 4: {problem}"
}

test "no line is ignored" (lines: List<(Field?, Text)>) {
  text = lines.map(((field, rest)) => "{field.map(it => "{it.label}: ") else ""}{rest}").join("\n")
  readings = parse(text) catch _ { return }
  fields = readings.sum(reading => {
    has_both = reading.action is :settle(GivenTerms { price: some(_), period: some(_) })
    2 + Int(has_both) + Int(not reading.name.sender.is_empty())
  })

  expect fields == text.lines().count(line => not unicode.trim(line).is_empty())
}

fn terms_of(fields: Str) -> GivenTerms {
  :settle(given) = parse("Source: a\n{fields}")[0].action else panic("it has no Skip")
  given
}

test "a period is a number of days from any date, or a last day" (start: time.Date, days: Size) {
  expect terms_of("Valid: {days} days from {start}").period == DatedPeriod { start, days }
  expect terms_of("Valid: until {start}").period == DatedPeriod { start, days: 0 }
}

test "any other period is faulty" {
  written = each(
    "30 days",
    "2027-01-07",
    "until",
    "until 2027-02-30",
    "until 1/7/2027",
    "until 2027-01-07 noon",
    "-1 days from 2027-01-07",
    "+1 days from 2027-01-07",
    "1.5 days from 2027-01-07",
    "ten days from 2027-01-07",
    "2 weeks from 2027-01-07",
    "99999999999999999999 days from 2027-01-07",
  )
  expect fault_in("Source: a\nValid: {written}") == "line 1: {Problem.bad_period(written)}"
}

test "a price is its parts, and is kept as it's typed" (parts: List<Part>) {
  if parts.is_empty() { return }

  typed = parts.map(part => {
    unit = if part.price.unit == :total { "flat" } else { part.price.unit.phrase }
    remark = if part.includes_waste { " including waste" } else { "" }
    "{cost.format_amount(part.price.amount)} {unit}{remark}"
  })

  written = typed.join(" + ")
  is_faulty = parts.map(
    part => is_dotted_total(part.price) or (part.price.unit == :total and part.includes_waste)
  )
  if is_faulty.find(true) is some(at) {
    expect fault_in("Source: a\nPrice: {written}") == "line 1: {Problem.bad_part(typed[at])}"
  } else {
    expect terms_of("Price: {written}")
      == GivenTerms { price: GivenPrice { written, parts }, period: none }
  }
}

test "an amount may be written as in a quote" {
  amount =
    each("$1,200", "$1200.00", "$ 1200", "US$1,200", "USD 1200", "$1200 USD", "1,200 dollars")
  expect terms_of("Price: {amount} flat").price?.parts
    == [Part { price: cost.Price { amount: 1200, unit: :total } }]
}

test "an amount that wouldn't be clear in a quote is faulty" {
  amount = each(
    "",
    "$",
    "1200",
    "1,200.00",
    "$0",
    "-$50",
    "$-50",
    "($50)",
    "$4,50",
    "$1.234,50",
    "$.50",
    "$1.23456",
    "$12k",
    "$1.2M",
    "$12 900",
    "$400-$450",
    "$400+",
    "from $400",
    "C$400",
    "$400 CAD",
    "€400",
    "$ten",
    "$99999999999999999999",
  )
  part = "{amount} {each("flat", "per square", "per sq ft")}"
  expect fault_in("Source: a\nPrice: $5 flat + {part}") == "line 1: {Problem.bad_part(part)}"
}

test "any other part is faulty" {
  part = each(
    "$400",
    "$400 total",
    "$400/sq",
    "$400  flat",
    "$400 flat flat",
    "$400 per square flat",
    "$400 per square plus waste",
    "$400 flat including waste",
    "$400 including waste",
    "$10.800 flat",
    "$400 flat +",
    "$400 flat+$5 flat",
    "+ $400 flat",
  )
  expect fault_in("Source: a\nPrice: {part}") == "line 1: {Problem.bad_part(part)}"
}
