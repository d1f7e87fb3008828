// Finds the amounts of money in a text, and the unit that the text gives each of them.
import ./amounts { OtherAmount, Span, currency_signs, large_amount }
import ./cost { Amount, Price, Unit }
import ./labels { Meaning }
import ./measures
import ./qualifiers
import ./remarks
import ./sentences
import ./tokens { Tokens }

pub type Mention =
  | price(Price)
  | without_unit(Amount)  // called the price, but neither a total nor a rate
  | unclear(Text)         // a price that isn't one plain amount, such as a range
  | maybe_count(Text)     // a price with no currency, which may be an area or a count
  | other(OtherAmount)    // money that isn't the price, such as a deposit

// What a form's other fields say about a price that has no unit of its own.
data Form { unit: Unit?, has_quantity: Bool }

// A label that ends with one of these gives its number a currency.
const currency_labels: List<Str> = ["$", "usd", "( $ )", "( usd )"]

pub fn find(tokens: Tokens) -> List<Mention> {
  form = Form { unit: remarks.unit_field(tokens), has_quantity: remarks.has_quantity_field(tokens) }
  var mentions = List<Mention>()
  for at in 0..tokens.count() {
    if tokens.is_number(at) and mention_at(tokens, Span.around(tokens, at), form) is some(mention) {
      mentions.push(mention)
    }
  }

  mentions
}

// Reads a text that's just an amount, if a quote that gave it this unit would have a clear price.
pub fn read_alone(written: Str, unit: Unit) -> Price? {
  tokens = Tokens(written)
  number = tokens.after(0, ["us $", "usd $"]) else tokens.after(0, currency_signs) else 0
  end = Span.around(tokens, number).end
  if not tokens.is_number(number) or end != tokens.count() or written != written.trim() {
    return none
  }

  [:price(price)] = find(Tokens("{written} {unit.phrase}")) else return none
  price
}

// Returns none if the number isn't money.
fn mention_at(tokens: Tokens, span: Span, form: Form) -> Mention? {
  label = labels.before(tokens, span.start)
  suffix = labels.after(tokens, span.end)
  may_be_price = span.has_currency() or is_field_value(tokens, span, label, suffix)
  if not may_be_price and not may_be_money(tokens, span.number, label) { return none }

  meaning = labels.combine(label, suffix)
  if not may_be_price or meaning == :something_else or labels.is_adjustment(tokens, span) {
    :other(amounts.read_other(tokens, span.number))
  } else if may_be_count(tokens, span) {
    :maybe_count(tokens.text(span.number))
  } else {
    read_price(tokens, span, meaning, form) else :unclear("${tokens.text(span.number)}")
  }
}

// A number with no currency can only be the price as a field's value, as in "Total price: 10800".
fn is_field_value(tokens: Tokens, span: Span, label: Meaning?, suffix: Meaning?) -> Bool {
  label is not none
    and tokens.follows(span.start, [":", "="])
    and (tokens.starts_line(span.end) or suffix is some(:unit(_)))
}

// Returns none if the price isn't one plain amount.
fn read_price(tokens: Tokens, span: Span, meaning: Meaning, form: Form) -> Mention? {
  if qualifiers.is_inexact(tokens, span) { return none }
  if meaning == :unit(:total) and measures.has_loose_measure(tokens, span.end) { return none }

  digits = tokens.text(span.number)
  amount = try amounts.read(digits)
  unit = unit_of(tokens, span, meaning, form) else return :without_unit(amount)
  if unit == :total and amounts.has_thousands_dot(digits) { return none }
  :price(Price { amount, unit })
}

fn unit_of(tokens: Tokens, span: Span, meaning: Meaning, form: Form) -> Unit? {
  match meaning {
    :unit(unit) => unit

    // Beside a quantity and its unit, the "amount" is for all of them.
    :price if form.has_quantity and tokens.follows(span.start, ["amount :"]) => none
    :price => form.unit
    :total_or_rate | :something_else => none
  }
}

// A number such as "Total 11,400", "11,400$" or "11,400.00" isn't sure to be the price, but mustn't
// be overlooked.
fn may_be_money(tokens: Tokens, number: Int, label: Meaning?) -> Bool {
  next = number + 1
  if tokens.text(next) == "$"
      and tokens.is_joined(next)
      and not (tokens.is_number(next + 1) and not tokens.starts_line(next + 1)) {
    return true
  }

  if amounts.is_large_with_cents(tokens.text(number))
      and not measures.has_square_feet(tokens, next) {
    return true
  }

  // Most words after a total would make it a count or an area.
  is_counted = tokens.is_word(next)
    and not tokens.starts_line(next)
    and tokens.text(next) is not "incl" | "including" | "plus" | "with" | "installed" | "for"
  label is some(:unit(:total) | :total_or_rate)
    and not is_counted
    and amounts.read(amounts.without_thousands_dot(tokens.text(number))) is some(amount)
    and amount >= large_amount
}

// Whether a field's value may not be money, although its label is a price's. The label starts with
// its cell or its sentence, or after another value.
fn may_be_count(tokens: Tokens, span: Span) -> Bool {
  number = span.number
  if span.has_currency() or tokens.follows(number - 1, currency_labels) { return false }
  if tokens.is_stamped(number) { return true }

  for at in reverse 0..number - 1 {
    if tokens.text(at) is "area" | "bundles" { return true }

    is_value = tokens.is_number(at) and tokens.follows(at, [":", "=", "$"])
    if is_value or tokens.starts_cell(at) or sentences.starts_at(tokens, at) { break }
  }

  false
}
