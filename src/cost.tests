const roof = Roof { area: 2400, rise: 6 }  // 24 squares, with 15% waste

test "a rate is paid on the waste, and a total already covers it" {
  expect per_square(Price { amount: 400, unit: :per_square }, roof) == 460_00
  expect per_square(Price { amount: 4, unit: :per_square_foot }, roof) == 460_00
  expect per_square(Price { amount: 11_040, unit: :total }, roof) == 460_00
}

test "half a cent rounds up, and anything less rounds down" {
  expect per_square(Price { amount: 400.10, unit: :per_square }, roof) == 460_12  // 460.115
  expect per_square(Price { amount: 400.30, unit: :per_square }, roof) == 460_35  // 460.345
  expect per_square(Price { amount: 4.003, unit: :per_square_foot }, roof) == 460_35
  expect per_square(Price { amount: 9600.12, unit: :total }, roof) == 400_01  // 400.005
  expect per_square(Price { amount: 9600.11, unit: :total }, roof) == 400_00
}

test "a cost that's too large to hold is refused" {
  speck = Roof { area: 0.01, rise: 6 }
  expect per_square(Price { amount: 900_000_000_000_000, unit: :total }, speck) is none
}

test "money is shown with its cents" {
  expect format_cents(1234_50) == "$1,234.50"
  expect format_cents(5) == "$0.05"
  expect "{Price { amount: 10_000, unit: :total }}" == "$10,000.00 in total"
  expect "{Price { amount: 4.125, unit: :per_square_foot }}" == "$4.125 per sq ft"
  expect format_amount(4.1205) == "$4.1205"
}
