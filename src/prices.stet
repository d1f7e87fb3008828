// Finds the amounts of money in a text, and the unit that the text gives each of them.
import ./amounts { OtherAmount, Span, currency_signs, large_amount }
import ./cost { Amount, Price, Unit }
import ./labels { Meaning }
import ./measures
import ./qualifiers
import ./remarks
import ./sentences
import ./tokens { Tokens }

pub type Mention =
  | price(Price)
  | without_unit(Amount)  // called the price, but neither a total nor a rate
  | unclear(Text)         // a price that isn't one plain amount, such as a range
  | maybe_count(Text)     // a price with no currency, which may be an area or a count
  | other(OtherAmount)    // money that isn't the price, such as a deposit

pub fn find(tokens: Tokens) -> List<Mention> {
  stated_unit = remarks.unit_field(tokens)
  has_quantity = remarks.has_quantity_field(tokens)
  var mentions = List<Mention>()
  for at in 0..tokens.count() {
    if tokens.is_number(at) and mention_at(tokens, at, stated_unit, has_quantity) is some(mention) {
      mentions.push(mention)
    }
  }

  mentions
}

fn mention_at(tokens: Tokens, number: Int, stated_unit: Unit?, has_quantity: Bool) -> Mention? {
  start = if tokens.follows(number, currency_signs) { number - 1 } else { number }
  end = tokens.after(number + 1, ["usd", "dollars"]) else number + 1
  span = Span { start, number, end }
  label = labels.before(tokens, start)
  suffix = labels.after(tokens, end)

  // A number with no currency is money only as a field's value, as in "Total price: 10800".
  is_field = label is not none
    and tokens.follows(start, [":", "="])
    and (tokens.starts_line(end) or suffix is some(:unit(_)))
  is_bare = end - start == 1 and not is_field
  if is_bare and not may_be_money(tokens, number, label) { return none }

  meaning = labels.combine(label, suffix)
  if is_bare or meaning == :something_else or labels.is_adjustment(tokens, span) {
    return :other(amounts.read_other(tokens, number))
  }

  if end - start == 1 and may_be_count(tokens, number) { return :maybe_count(tokens.text(number)) }

  written = "${tokens.text(number)}"
  if qualifiers.is_inexact(tokens, span)
      or (meaning == :unit(:total) and measures.has_loose_measure(tokens, end)) {
    return :unclear(written)
  }

  amount = amounts.read(tokens.text(number)) else return :unclear(written)

  // Beside a quantity and its unit, the "amount" is for all of them.
  is_for_all = meaning == :price and has_quantity and tokens.follows(start, ["amount :"])
  if is_for_all or meaning == :total_or_rate { return :without_unit(amount) }

  unit = if meaning is :unit(named) { named } else { stated_unit else return :without_unit(amount) }
  if unit == :total and amounts.has_thousands_dot(tokens.text(number)) { return :unclear(written) }
  :price(Price { amount, unit })
}

// Reads a text that's just an amount, if a quote that gave it this unit would have a clear price.
pub fn read_alone(written: Str, unit: Unit) -> Price? {
  tokens = Tokens(written)
  number = tokens.after(0, ["us $", "usd $"]) else tokens.after(0, currency_signs) else 0
  end = tokens.after(number + 1, ["usd", "dollars"]) else number + 1
  if not tokens.is_number(number) or end != tokens.count() or written != written.trim() {
    return none
  }

  [:price(price)] = find(Tokens("{written} {unit.phrase}")) else return none
  price
}

// A number such as "Total 11,400", "11,400$" or "11,400.00" isn't sure to be the price, but mustn't
// be overlooked.
fn may_be_money(tokens: Tokens, number: Int, label: Meaning?) -> Bool {
  next = number + 1
  if tokens.text(next) == "$"
      and tokens.is_joined(next)
      and not (tokens.is_number(next + 1) and not tokens.starts_line(next + 1)) {
    return true
  }

  if amounts.is_large_with_cents(tokens.text(number))
      and not measures.has_square_feet(tokens, next) {
    return true
  }

  // Most words after a total would make it a count or an area.
  is_counted = tokens.is_word(next)
    and not tokens.starts_line(next)
    and tokens.text(next) is not "incl" | "including" | "plus" | "with" | "installed" | "for"
  label is some(:unit(:total) | :total_or_rate)
    and not is_counted
    and amounts.read(amounts.without_thousands_dot(tokens.text(number))) is some(amount)
    and amount >= large_amount
}

// Whether a field's value may not be money, although its label is a price's. The label starts with
// its cell or its sentence, or after another value.
fn may_be_count(tokens: Tokens, number: Int) -> Bool {
  if tokens.follows(number - 1, ["$", "usd", "( $ )", "( usd )"]) { return false }
  if tokens.is_marked_as_count(number) { return true }

  for at in reverse 0..number - 1 {
    if tokens.text(at) is "area" | "bundles" { return true }

    is_value = tokens.is_number(at) and tokens.follows(at, [":", "=", "$"])
    if is_value or tokens.starts_cell(at) or sentences.starts_at(tokens, at) { break }
  }

  false
}
