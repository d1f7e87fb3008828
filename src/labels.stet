// Reads the words beside an amount, which say what it's for.
import ./amounts { Span }
import ./cost { Unit }
import ./measures
import ./tokens { Tokens, reach }

// What the words beside an amount say that it's for.
pub type Meaning =
  | unit(Unit)
  | price
  | total_or_rate  // as in "Square foot total", which a field such as "Unit" doesn't settle
  | something_else

pub const total_words: List<Str> = ["total", "lump sum", "flat price"]

pub const total_after: List<Str> = [
  "total",
  "in total",
  "( total",
  "lump sum",
  "flat",
  "all in",
  "for the job",
  "for the whole job",
  "for the entire job",
  "for the whole roof",
  "for the entire roof",
]

pub const price_words: List<Str> = [
  "price", "cost", "amount", "bid", "quote", "estimate", "rate", "now",
]

// What may come between a label and its amount. A line may break beside a link.
const links: List<Str> = [":", "=", "is", "of", "at", "be", "will", "would", "comes", "to"]

const fillers: List<Str> = [
  "-", "|", "(", ")", "$", "usd", "for", "the", "job", "project", "contract", "installed", "due",
  "total", "roof", "roofing", "replacement", "this", "whole", "entire",
]

// A total of one of these isn't the job's.
const parts_of_a_bill: List<Str> = [
  "sub total", "subtotal", "deposit total", "tax total", "fee total", "fees total",
  "discount total",
]

// Looks back from an amount, for as long as the words could be part of its label.
pub fn before(tokens: Tokens, start: Int) -> Meaning? {
  var meaning: Meaning? = none
  for end in reverse start - reach..start + 1 {
    word = tokens.text(end - 1)
    if tokens.starts_line(end) and not links.has(word) and not links.has(tokens.text(end)) { break }
    if measures.rate_before(tokens, end) is some(unit) { return :unit(unit) }

    if tokens.follows(end, parts_of_a_bill) { return :something_else }
    if tokens.follows(end, total_words) or tokens.follows(end, ["job for"]) {
      meaning = :unit(:total)
    }

    if word == "total" and measures.follows_uncounted_measure(tokens, end - 1) {
      meaning = :total_or_rate
    }

    if price_words.has(word) or tokens.follows(end, ["it for", "roof for"]) {
      meaning = meaning else :price
    } else if not (links.has(word) or fillers.has(word) or tokens.follows(end, ["ft .", "sq ."])) {
      break
    }
  }

  meaning
}

// Reads the words that follow an amount, which ends at `end`.
pub fn after(tokens: Tokens, end: Int) -> Meaning? {
  at = tokens.after(end, ["installed", "total", "(", ",", "|"]) else end

  // Words at the start of the next line may be the label of the amount on that line.
  if measures.rate_at(tokens, at) is some((unit, rate_end)) {
    is_label = tokens.starts_line(at) and tokens.after(rate_end, [":", ". :"]) is not none
    if not is_label { return :unit(unit) }
  } else if tokens.after(at, ["per", "/", "each", "a sq", "a square", "a month"]) is not none {
    return :something_else
  }

  total_end = try tokens.after(end, total_after)
  if tokens.starts_line(end) and tokens.text(total_end) is not "." | "," { return none }
  :unit(:total)
}

// A rate outranks the word "total" on either side, as in "Total: $450 per square".
pub table combine(label: Meaning?, suffix: Meaning?) -> Meaning {
  some(:unit(unit))    | some(:unit(:total)) => :unit(unit)
  some(:total_or_rate) | some(:unit(:total)) => :total_or_rate
  _                    | some(meaning)       => meaning
  some(meaning)        | none                => meaning
  none                 | none                => :something_else
}

// Whether the amount changes the price, as in "plus $20 per square" and "$3 per sq ft extra".
pub fn is_adjustment(tokens: Tokens, span: Span) -> Bool {
  end = if measures.rate_at(tokens, span.end) is some((_, rate_end)) { rate_end } else { span.end }
  (tokens.follows(span.start, ["plus", "+", "add", "adds", "extra", "additional", "save"])
      and not is_below_remark(tokens, span.start))
    or (tokens.text(end) is "extra" | "more" | "less" | "off" | "discount" | "surcharge"
      and not tokens.starts_line(end))
}

// Whether the line above ends as "Decking is extra" does, and so doesn't go on to the amount.
fn is_below_remark(tokens: Tokens, start: Int) -> Bool {
  tokens.starts_line(start)
    and tokens.follows(start, ["extra", "is additional", "are additional"])
    and not tokens.follows(start, ["an extra"])
}
