// Spots an amount that's qualified by what's around it, as a range, a bound or a credit is.
import ./amounts { Span, currency_signs }
import ./labels
import ./measures
import ./tokens { Tokens }

const range_links: List<Str> = ["-", "~", "/", "to", "through", "thru", "or", "and"]

const bounds: List<Str> = [
  "from", "starting at", "starts at", "up to", "at least", "as low as", "minimum of",
]

// Whether what's around the amount makes it anything but that many US dollars.
pub fn is_inexact(tokens: Tokens, span: Span) -> Bool {
  is_bound(tokens, span)
    or is_in_range(tokens, span)
    or runs_on(tokens, span)
    or is_negative(tokens, span)
    or is_foreign(tokens, span)
}

fn is_bound(tokens: Tokens, span: Span) -> Bool {
  end = unit_end(tokens, span)
  tokens.follows(span.start, bounds)
    or (tokens.after(end, ["and up", "or more"]) is some(next) and tokens.text(next) != "to")
    or (tokens.text(end) == "+" and tokens.is_joined(end) and not tokens.is_joined(end + 1))
}

fn is_in_range(tokens: Tokens, span: Span) -> Bool {
  next = tokens.after(span.end + 1, currency_signs) else span.end + 1
  is_range(tokens, span.start - 2, span.start - 1, span.number)
    or (tokens.text(span.end) != "and" and is_range(tokens, span.number, span.end, next))
}

// Whether the token at `link` makes a range of the numbers at `low` and `high`.
fn is_range(tokens: Tokens, low: Int, link: Int, high: Int) -> Bool {
  if not (tokens.is_number(low) and range_links.has(tokens.text(link)) and tokens.is_number(high)) {
    return false
  }

  is_bullet = tokens.text(link) == "-" and tokens.starts_line(link)
  if tokens.follows(low, currency_signs)
      and tokens.follows(high, currency_signs)
      and not is_bullet {
    return true
  }

  // Otherwise they may have nothing to do with each other, as in "Option 1 - $450".
  least = amounts.read(tokens.text(low)) else return false
  most = amounts.read(tokens.text(high)) else return false
  most.units / 2 <= least.units < most.units
}

// Whether the number is only the start of the amount, or one of several in a row.
fn runs_on(tokens: Tokens, span: Span) -> Bool {
  if amounts.multiplier_at(tokens, span.end) != 1 { return true }
  if tokens.starts_line(span.end) { return false }

  next = tokens.after(span.end, ["-", "to", "or", "|"]) else span.end
  is_split = tokens.text(span.number).size <= 3
    and tokens.text(span.end) is "," | "'" | "’"
    and amounts.is_group_of_three(tokens, span.end + 1)
  is_split or tokens.is_number(next) or tokens.text(next) == "$"
}

// A dash isn't a minus if it's a bullet, or if it's spaced the same on both sides.
fn is_negative(tokens: Tokens, span: Span) -> Bool {
  sign = span.start - 1
  has_minus = tokens.text(sign) == "-"
    and tokens.is_joined(span.start)
    and not tokens.is_joined(sign)
    and not tokens.starts_line(sign)
  has_minus or (tokens.follows(span.start, [": ("]) and tokens.text(span.end) == ")")
}

fn is_foreign(tokens: Tokens, span: Span) -> Bool {
  end = unit_end(tokens, span)
  tokens.follows(span.start, ["cad", "c", "aud"])
    or (tokens.follows(span.start, ["ca", "a", "au", "nz", "mx"]) and tokens.is_joined(span.start))
    or [span.end, end].any(at => tokens.after(at, ["cad", "aud", "( cad", "( aud"]) is not none)
}

// Where the amount ends, along with any unit after it.
fn unit_end(tokens: Tokens, span: Span) -> Int {
  measures.rate_at(tokens, span.end)?.1
    else tokens.after(span.end, labels.total_after)
    else span.end
}
