// Puts prices in different units on one scale: what a square of finished roof costs.
import ./waste

// A quoted amount has four places, since a price per square foot may have a fraction of a cent.
pub type Dollars = Decimal(4)
pub type Amount = Dollars where it > 0

pub type Hundredths = Decimal(2)
pub type SquareFeet = Hundredths where it > 0

pub type Cents = Int where it >= 0

pub table Unit    | phrase: Str {
  total           | "in total"
  per_square_foot | "per sq ft"
  per_square      | "per square"
}

pub data Price { amount: Amount, unit: Unit }

// One of several prices that add up to the job's. A total includes its waste in any case.
pub data Part { price: Price, includes_waste: Bool = false }

pub data Roof { area: SquareFeet, rise: waste.Rise, scale: waste.Scale = waste.usual_scale }

pub fn Roof.waste_percent(self) -> waste.Percent { @scale.percent_for(@rise) }

// Whether `cents` is the nearest whole number to the fraction, with a half going up.
spec fn is_rounded_half_up(cents: Int, numerator: Int, denominator: Int) -> Bool {
  (2 * cents - 1) * denominator <= 2 * numerator < (2 * cents + 1) * denominator
}

// What the whole job costs, in units of 10^-10 dollars. A rate is paid on the roof's area and on
// the waste, and a total already covers both.
spec fn job_cost(price: Price, roof: Roof) -> Int {
  bought = roof.area.units * (100 + roof.waste_percent())  // in 10^-4 square feet
  match price.unit {
    :total => price.amount.units * 1_000_000
    :per_square_foot => price.amount.units * bought * 100
    :per_square => price.amount.units * bought
  }
}

// The roof's squares, scaled so that `job_cost` divided by this is in cents.
spec fn scaled_squares(roof: Roof) -> Int { roof.area.units * 10_000 }

// Returns none if the cost is too large for an Int.
pub fn per_square(price: Price, roof: Roof) -> Cents? {
  claim if result is some(cents) {
    is_rounded_half_up(cents, job_cost(price, roof), scaled_squares(roof))
  }

  claim if result is none {
    job_cost(price, roof) > Int.max_value() * scaled_squares(roof)
  }

  with_waste = 100 + roof.waste_percent()
  cents = try match price.unit {
    :total => price.amount.units.mul_div(100, roof.area.units, :half_up)
    :per_square_foot => price.amount.units.mul_div(with_waste, 100, :half_up)
    :per_square => price.amount.units.mul_div(with_waste, 10_000, :half_up)
  }

  cents
}

// A rate that includes waste is paid on just the roof's area.
spec fn part_cost(part: Part, roof: Roof) -> Int {
  match (part.price.unit, part.includes_waste) {
    (:per_square_foot, true) => part.price.amount.units * roof.area.units * 10_000
    (:per_square, true) => part.price.amount.units * roof.area.units * 100
    else => job_cost(part.price, roof)
  }
}

// Adds the parts up exactly, and then rounds. Returns none if the cost is too large for an Int.
pub fn sum_per_square(parts: [Part], roof: Roof) -> Cents? {
  spec whole_job = parts.sum(part => part_cost(part, roof))
  claim if result is some(cents) { is_rounded_half_up(cents, whole_job, scaled_squares(roof)) }
  claim if result is none { whole_job > Int.max_value() * scaled_squares(roof) }

  // Both are in 10^-4 cents, and the rates are for one square.
  var rates: i128 = 0, totals: i128 = 0
  for at, part in parts {
    invariant rates >= 0 and totals >= 0
    invariant parts[..at].sum(done => part_cost(done, roof))
      == rates * roof.area.units + totals * 10_000

    units = i128(part.price.amount.units)
    with_waste = if part.includes_waste { 100 } else { 100 + roof.waste_percent() }
    match part.price.unit {
      :total => totals += units * 100
      :per_square_foot => rates += units * with_waste * 100
      :per_square => rates += units * with_waste
    }
  }

  // The first division drops less than 10^-4 cents, which can't carry the sum across a half.
  Cents.of((rates + totals * 10_000 / roof.area.units + 5000) / 10_000)
}

pub proof fn asking_more_never_looks_cheaper(low: Price, high: Price, roof: Roof) {
  require low.unit == high.unit, low.amount <= high.amount
  claim if per_square(low, roof) is some(a) and per_square(high, roof) is some(b) { a <= b }
}

pub proof fn the_choice_of_rate_gives_no_edge(by_foot: Price, by_square: Price, roof: Roof) {
  require by_foot.unit == :per_square_foot, by_square.unit == :per_square
  require by_square.amount.units == 100 * by_foot.amount.units
  claim per_square(by_foot, roof) == per_square(by_square, roof)
}

pub proof fn waste_leaves_a_total_alone(price: Price, roof: Roof, scale: waste.Scale) {
  require price.unit == :total
  claim per_square(price, Roof { ..roof, scale }) == per_square(price, roof)
}

// `sum_per_square` rounds the sum of these costs, so this holds beside any other parts.
pub proof fn waste_leaves_a_part_alone(part: Part, roof: Roof, scale: waste.Scale) {
  require part.price.unit == :total or part.includes_waste
  claim part_cost(part, Roof { ..roof, scale }) == part_cost(part, roof)
}

pub fn format_cents(cents: Cents) -> Text { "${Hundredths.units(cents).text().with_commas()}" }

// Shows the cents, and any fraction of a cent.
pub fn format_amount(amount: Dollars) -> Text {
  "${amount.text().with_commas().trim_suffix("0").trim_suffix("0")}"
}

pub Price is Shown {
  fn text(self) -> Text { "{format_amount(@amount)} {@unit.phrase}" }
}
