// Scans a whole text for the remarks that bear on its price, wherever they are.
import ./cost { Unit }
import ./labels
import ./measures
import ./tokens { Tokens }

const unit_labels: List<Str> = ["unit :", "units :", "unit ="]

// Whether the text speaks of waste, other than as something that's hauled away or billed on top.
pub fn may_include_waste(tokens: Tokens) -> Bool {
  for at in 0..tokens.count() {
    if tokens.text(at) is not "waste" | "wastage" or tokens.follows(at, ["plus"]) { continue }
    if tokens.text(at + 1) is not "removal" | "disposal" { return true }
  }

  false
}

// Whether the text says "per square" or "per square foot" anywhere, in any spelling.
pub fn names_a_rate(tokens: Tokens) -> Bool {
  for at in 0..tokens.count() {
    if measures.rate_at(tokens, at) is not none { return true }

    // A word such as "Yard" on the next line may have nothing to do with it.
    if tokens.starts_line(at) and tokens.follows(at, ["per square", "per sq"]) { return true }
    if tokens.after(at, unit_labels) is some(value)
        and measures.starting_at(tokens, value) is not none {
      return true
    }
  }

  false
}

// Reads a field such as "Unit: per square". Returns none if there's none, or if two disagree.
pub fn unit_field(tokens: Tokens) -> Unit? {
  var units = List<Unit>()
  for at in 0..tokens.count() {
    value = tokens.after(at, unit_labels) else continue
    if (measures.rate_at(tokens, value) else measures.starting_at(tokens, value))
        is some((unit, _)) {
      units.push_unique(unit)
    } else if tokens.after(value, labels.total_words) is not none {
      units.push_unique(:total)
    } else {
      return none
    }
  }

  if units is [unit] { unit } else { none }
}

pub fn has_quantity_field(tokens: Tokens) -> Bool {
  for at in 0..tokens.count() {
    if tokens.after(at, ["qty :", "quantity :"]) is not none { return true }
  }

  false
}
