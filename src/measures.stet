// Knows the spellings of a square and a square foot, and of a rate for either.
import ./cost { Unit }
import ./tokens { Tokens }

pub const square_foot: List<Str> = [
  "square foot", "square feet", "square ft", "square footage", "sq ft", "sq . ft", "sq / ft",
  "sq foot", "sq . foot", "sq feet", "sq . feet", "sq f", "sqft", "sf", "s . f", "ft 2", "ft ²",
  "sq . - ft",
]

const square: List<Str> = ["roofing square", "roofing sq", "square", "sq"]

const lengths: List<Str> = [
  "f", "ft", "fts", "foot", "feet", "yard", "yards", "yd", "yds", "m", "meter", "meters", "metre",
  "metres", "inch", "inches",
]

// Reads a rate such as "per sq. ft." or "/square", and returns where it ends.
pub fn rate_at(tokens: Tokens, start: Int) -> (Unit, Int)? {
  if tokens.text(start) == "psf" { return (:per_square_foot, start + 1) }
  starting_at(tokens, try tokens.after(start, ["per", "/", "a"]))
}

pub fn rate_before(tokens: Tokens, end: Int) -> Unit? {
  for start in end - 5..end {
    if rate_at(tokens, start) is some((unit, rate_end)) and rate_end == end { return unit }
  }

  none
}

// Reads a measure such as "sq. ft.", and returns the unit of a rate for it and where it ends.
pub fn starting_at(tokens: Tokens, start: Int) -> (Unit, Int)? {
  if tokens.text(start) == "100" {
    return (:per_square, try tokens.after(start + 1, square_foot))
  }

  if tokens.after(start, square_foot) is some(end) { return (:per_square_foot, end) }

  end = try tokens.after(start, square)
  if names_a_length(tokens, end) { none } else { (:per_square, end) }
}

// Whether the word "square" that ends at `end` is only the first half of a measure.
fn names_a_length(tokens: Tokens, end: Int) -> Bool {
  if tokens.text(end) is "'" | "’" and tokens.is_joined(end) { return true }

  next = tokens.after(end, [". -", ".", "-", "/", "("]) else end
  if next > end and tokens.starts_line(end) { return false }

  // A yard is also what a roofer cleans up.
  is_remark = next > end and not tokens.is_joined(end) and tokens.text(next) == "yard"
  lengths.has(tokens.text(next)) and not is_remark
}

// Whether a measure follows an amount with no "per", as in "$4.50 sq ft".
pub fn has_loose_measure(tokens: Tokens, end: Int) -> Bool {
  at = tokens.after(end, ["for each", "for every", "for a", "the", "p /"]) else end
  not tokens.starts_line(end)
    and (tokens.after(at, square_foot) else tokens.after(at, square)) is not none
}

// Whether square feet come next on the line, which may be in a table's next cell.
pub fn has_square_feet(tokens: Tokens, end: Int) -> Bool {
  at = tokens.after(end, ["|", ":"]) else end
  not tokens.starts_line(end)
    and not tokens.starts_line(at)
    and tokens.after(at, square_foot) is not none
}

// Whether a square or a square foot comes just before `at` on its line, with no number before that.
pub fn follows_uncounted_measure(tokens: Tokens, at: Int) -> Bool {
  if tokens.starts_line(at) { return false }

  end = if tokens.follows(at, ["ft .", "sq .", "sqft .", "s . f ."]) { at - 1 } else { at }
  for start in end - 4..end {
    if (tokens.after(start, square_foot) else tokens.after(start, square)) == end {
      return tokens.starts_line(start) or not tokens.is_number(start - 1)
    }
  }

  false
}
