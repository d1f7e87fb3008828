const roof = Roof { area: 2400, rise: 6 }  // 24 squares, with 15% waste

test "a rate is paid on the waste, and a total already covers it" {
  expect per_square(Price { amount: 400, unit: :per_square }, roof) == 460_00
  expect per_square(Price { amount: 4, unit: :per_square_foot }, roof) == 460_00
  expect per_square(Price { amount: 11_040, unit: :total }, roof) == 460_00
}

test "half a cent rounds up, and anything less rounds down" {
  expect per_square(Price { amount: 400.10, unit: :per_square }, roof) == 460_12  // 460.115
  expect per_square(Price { amount: 400.30, unit: :per_square }, roof) == 460_35  // 460.345
  expect per_square(Price { amount: 4.003, unit: :per_square_foot }, roof) == 460_35
  expect per_square(Price { amount: 9600.12, unit: :total }, roof) == 400_01  // 400.005
  expect per_square(Price { amount: 9600.11, unit: :total }, roof) == 400_00
}

test "a cost that's too large to hold is refused" {
  speck = Roof { area: 0.01, rise: 6 }
  expect per_square(Price { amount: 900_000_000_000_000, unit: :total }, speck) is none
}

test "money is shown with its cents" {
  expect format_cents(1234_50) == "$1,234.50"
  expect format_cents(5) == "$0.05"
  expect "{Price { amount: 10_000, unit: :total }}" == "$10,000.00 in total"
  expect "{Price { amount: 4.125, unit: :per_square_foot }}" == "$4.125 per sq ft"
  expect format_amount(4.1205) == "$4.1205"
}

fn part(amount: Amount, unit: Unit, includes_waste: Bool = false) -> Part {
  Part { price: Price { amount, unit }, includes_waste }
}

test "waste is added to each rate that doesn't include it" {
  expect sum_per_square([part(60, :per_square), part(340, :per_square), part(850, :total)], roof)
    == 495_42
  expect sum_per_square([part(100, :per_square), part(3, :per_square_foot, true)], roof) == 415_00
  expect sum_per_square([part(425, :per_square, true)], roof) == 425_00
}

test "parts are added up before they're rounded" {
  // These are 69.0345 and 391.0345, and then two halves of a cent.
  expect sum_per_square([part(0.6003, :per_square_foot), part(340.03, :per_square)], roof) == 460_07
  expect sum_per_square([part(400.10, :per_square), part(0.12, :total)], roof) == 460_12
  expect sum_per_square([part(400, :per_square), part(600.12, :total)], roof) == 485_01
  expect sum_per_square([part(400, :per_square), part(600.1199, :total)], roof) == 485_00
}

test "one part costs what that price does in a quote" (price: Price, any_roof: Roof) {
  expect sum_per_square([Part { price }], any_roof) == per_square(price, any_roof)
}

test "a sum is only refused if its cost is too large to hold" {
  huge: Amount = 900_000_000_000_000
  expect sum_per_square(List.filled(24, part(huge, :total)), roof) == 900_000_000_000_000_00
  expect sum_per_square(List.filled(2500, part(huge, :total)), roof) is none
  expect sum_per_square([part(huge, :per_square_foot)], roof) is none
}
