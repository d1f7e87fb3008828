// Reads the number in an amount of money, however it's written.
import ./cost { Amount, Dollars }
import ./tokens { Tokens }

// A number, with any currency sign or name around it, takes up the tokens `start..end`.
pub data Span { start: Int, number: Int, end: Int }

pub fn Span.around(tokens: Tokens, number: Int) -> Span {
  start = if tokens.follows(number, currency_signs) { number - 1 } else { number }
  Span { start, number, end: tokens.after(number + 1, ["usd", "dollars"]) else number + 1 }
}

pub fn Span.has_currency(self) -> Bool { @start < @number or @end > @number + 1 }

// `value` is none if the number is too garbled or too large to read. An amount that was abbreviated
// or split is `written` at its full value.
pub data OtherAmount { written: Text, value: Dollars? }

pub fn OtherAmount.in_full(self) -> Text { @value.map(cost.format_amount) else @written }

pub const currency_signs: List<Str> = ["$", "usd"]

// An amount of this size may be the price of a whole job, and a smaller one may be a rate.
pub const large_amount: Dollars = 1000

// Reads an amount such as 1,200.50. Commas have to separate thousands, so 4,50 isn't taken for 450.
pub fn read(digits: Str) -> Amount? {
  (whole, fraction) = digits.cut('.')
  groups = whole.split(',').list()
  if groups.size > 1 and (groups[0].size > 3 or groups[1..].any(group => group.size != 3)) {
    return none
  }

  Amount.of(try Dollars.read("{groups.join("")}.{fraction else "0"}"))
}

// Whether the dot may stand for a comma, as in 10.800.
pub fn has_thousands_dot(digits: Str) -> Bool {
  [whole, rest] = digits.split('.').list() else return false
  whole.size <= 3 and rest.size == 3 and not digits.has(',')
}

pub fn without_thousands_dot(digits: Str) -> Text {
  if has_thousands_dot(digits) { digits.replace(".", "") } else { digits }
}

pub fn is_large_with_cents(digits: Str) -> Bool {
  digits.cut('.').1?.size == 2 and not is_small(digits)
}

fn is_small(digits: Str) -> Bool { read_loosely(digits) is some(value) and value < large_amount }

// Reads all of an amount such as $12.9k, $12 900 or $12.900, which would pass for a small one.
pub fn read_other(tokens: Tokens, number: Int) -> OtherAmount {
  var digits = copy tokens.text(number), end = number + 1
  if digits.size <= 3 {
    while not tokens.text(end - 1).contains(".") {
      group = tokens.after(end, ["'", "’"]) else end
      if not is_group_of_three(tokens, group) { break }
      digits.add(tokens.text(group))
      end = group + 1
    }
  }

  // In "$11,400 M. Jones", a million times as much would pass for insurance.
  is_name = not tokens.is_joined(end)
    and tokens.text(end) is not "thousand" | "million"
    and not is_small(digits)
  multiplier = if is_name { 1 } else { multiplier_at(tokens, end) }
  if multiplier == 1 { digits = without_thousands_dot(digits) }
  value = read_loosely(digits)?.mul_div(multiplier, 1, :down)
  if value is some(dollars) and (multiplier != 1 or end > number + 1) {
    return OtherAmount { written: cost.format_amount(dollars), value }
  }

  OtherAmount { written: "${tokens.text(number)}", value }
}

pub fn is_group_of_three(tokens: Tokens, at: Int) -> Bool {
  tokens.is_number(at) and not tokens.starts_line(at) and tokens.text(at).cut('.').0.size == 3
}

pub fn multiplier_at(tokens: Tokens, at: Int) -> Int {
  match tokens.text(at) {
    "thousand" => 1000
    "million" => 1_000_000
    _ if tokens.starts_line(at) => 1
    "k" if tokens.text(at + 1) != "style" => 1000  // K-style is a kind of gutter.
    "grand" if tokens.text(at + 1) != "total" => 1000
    "m" | "mm" | "mil" => 1_000_000
    else => 1
  }
}

// Only the size of an amount that isn't the price matters, so it may be 0, have its commas anywhere
// or have too many places.
fn read_loosely(digits: Str) -> Dollars? {
  (whole, rest) = digits.cut('.')
  fraction = rest else "0"
  if not fraction.bytes.all(byte => byte.is_digit()) { return none }
  Dollars.read("{whole.replace(",", "")}.{fraction.first_bytes(4)}")
}
