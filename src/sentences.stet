// Tells where a sentence starts. If that's in doubt, the one before goes on, so that nothing that
// it says is overlooked.
import ./dates
import ./tokens { Tokens }

// A capital or a number comes after these in the middle of a sentence.
const abbreviations: List<Str> = [
  "mr", "mrs", "ms", "dr", "st", "no", "jan", "feb", "mar", "apr", "jun", "jul", "aug", "sep",
  "sept", "oct", "nov", "dec",
]

// A sentence doesn't end with one of these.
const open_words: List<Str> = [
  "a", "and", "at", "by", "day", "for", "from", "in", "met", "of", "on", "or", "our", "the", "to",
  "when", "with", "your",
]

pub fn starts_at(tokens: Tokens, at: Int) -> Bool {
  match tokens.text(at - 1) {
    "¶" | "!" | "?" => true
    "." => not (tokens.is_joined(at)
      or is_lower_case(tokens, at)
      or is_abbreviation(tokens, at - 2))
    else => starts_own_line(tokens, at)
  }
}

fn is_lower_case(tokens: Tokens, at: Int) -> Bool {
  tokens.is_word(at) and not tokens.is_capitalized(at)
}

// A letter by itself is an initial, or the end of "a.m."
fn is_abbreviation(tokens: Tokens, at: Int) -> Bool {
  (abbreviations.has(tokens.text(at)) and not tokens.is_joined(at))
    or (tokens.is_word(at) and tokens.text(at).size == 1)
}

// The lines of a form have no full stops, but a sentence may also wrap before a name or a date.
fn starts_own_line(tokens: Tokens, at: Int) -> Bool {
  first = tokens.after(at, ["-", "•"]) else at
  tokens.starts_line(at)
    and tokens.is_capitalized(first)
    and not dates.starts_at(tokens, first)
    and is_lower_case(tokens, at - 1)
    and not tokens.follows(at, open_words)
}
