// Reads the file in which the estimator says what to make of entries in the report.
import time
import unicode
import ./cost { Part, Unit }
import ./prices
import ./terms { DatedPeriod, GivenPrice }

// An entry's Source and From cells.
pub data Name { source: Text, sender: Text }

// `line` is where the reading starts, counting from 1.
pub data Reading { line: Int, name: Name, action: Action }

pub type Action = skip(why: Text) | settle(GivenTerms)

// What the estimator leaves out stays as it was found.
pub data GivenTerms { price: GivenPrice?, period: DatedPeriod? }

pub data Fault { line: Int, problem: Problem }

pub Fault is Shown {
  fn text(self) -> Text { "line {@line}: {@problem}" }
}

pub type Problem =
  | not_a_field(Text)
  | repeated(Field)
  | empty(Field)
  | no_source
  | no_action
  | skip_with_terms
  | bad_part(Text)
  | bad_period(Text)
  | no_entry(Name)
  | named_before
  | several_entries
  | not_a_quote(reason: Text)

pub Problem is Shown {
  fn text(self) -> Text {
    match self {
      :not_a_field(line) => "`{line}` doesn't start with Source:, From:, Price:, Valid: or Skip:"
      :repeated(field) => "the reading has {field.label} twice"
      :empty(field) => "the reading's {field.label} is empty"
      :no_source => "the reading has no Source"
      :no_action => "the reading needs Price, Valid or both, or else Skip"
      :skip_with_terms => "a reading with Skip can't have Price or Valid"
      :bad_part(written) =>
        "`{written}` isn't a clear dollar amount and then `flat`, `per square` or `per sq ft`"
      :bad_period(written) =>
        "`{written}` isn't like `30 days from 2027-01-07` or `until 2027-01-07`"
      :no_entry(name) if name.sender.is_empty() =>
        "no entry has the Source `{name.source}` and an empty From"
      :no_entry(name) => "no entry has the Source `{name.source}` and the From `{name.sender}`"
      :named_before => "an earlier reading names the same entry"
      :several_entries => "several entries match, so they can only be skipped"
      :not_a_quote(reason) => "the entry can only be skipped: {reason}"
    }
  }
}

pub table Field | label: Str {
  source        | "Source"
  from          | "From"
  price         | "Price"
  valid         | "Valid"
  skip          | "Skip"
}

// Fails at the first reading that breaks the form.
pub fn parse(text: Str) -> List<Reading> {
  lines = text.lines()
  var readings = List<Reading>(), start = 0
  for end in 0..=lines.size {
    if end < lines.size and not unicode.trim(lines[end]).is_empty() { continue }

    if start < end { readings.push(reading_of(lines[start..end], start + 1)) }
    start = end + 1
  }

  readings
}

fn reading_of(lines: [Str], line: Int) -> Reading {
  {
    fields = fields_of(lines)
    source = fields.get(:source) else fail Problem.no_source
    name = Name { source, sender: fields.get(:from) else "" }
    Reading { line, name, action: action_of(fields) }
  } catch problem {
    fail Fault { line, problem }
  }
}

fn fields_of(lines: [Str]) -> Map<Field, Text> {
  var fields = Map<Field, Text>()
  for line in lines {
    (label, some(rest)) = line.cut(':') else fail Problem.not_a_field(line)
    field = Field.all.first_where(known => known.label == label) else fail Problem.not_a_field(line)
    value = unicode.trim(rest)
    if fields.has(field) { fail Problem.repeated(field) }
    if value.is_empty() { fail Problem.empty(field) }
    fields[field] = value
  }

  fields
}

fn action_of(fields: Map<Field, Text>) -> Action {
  has_terms = fields.has(:price) or fields.has(:valid)
  if fields.get(:skip) is some(why) {
    if has_terms { fail Problem.skip_with_terms }
    return :skip(why)
  }

  if not has_terms { fail Problem.no_action }

  :settle(GivenTerms {
    price: fields.get(:price).map(written => price_of(written)),
    period: fields.get(:valid)
      .map(written => period_of(written) else fail Problem.bad_period(written)),
  })
}

fn price_of(written: Str) -> GivenPrice {
  parts = written.split_text(" + ").map(part => part_of(part) else fail Problem.bad_part(part))
  GivenPrice { written, parts }
}

table Ending       | words: Str                    | unit: Unit       | includes_waste: Bool {
  flat             | " flat"                       | :total           | false
  square           | " per square"                 | :per_square      | false
  square_and_waste | " per square including waste" | :per_square      | true
  foot             | " per sq ft"                  | :per_square_foot | false
  foot_and_waste   | " per sq ft including waste"  | :per_square_foot | true
}

fn part_of(written: Str) -> Part? {
  ending = try Ending.all.first_where(known => written.ends_with(known.words))
  price = try prices.read_alone(written.trim_suffix(ending.words), ending.unit)
  Part { price, includes_waste: ending.includes_waste }
}

fn period_of(written: Str) -> DatedPeriod? {
  match written.split(' ').list() {
    ["until", date] => DatedPeriod { start: try time.Date.read(date), days: 0 }
    [count, "days", "from", date] => DatedPeriod {
      start: try time.Date.read(date),
      days: try Size.of(try count.parse_digits(10)),
    }
    else => none
  }
}
