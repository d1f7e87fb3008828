import ./cost { Dollars }
import ./samples { is_dotted_total }

fn mentions(text: Str) -> List<Mention> { find(Tokens(text)) }
fn price(amount: Amount, unit: Unit) -> Mention { :price(Price { amount, unit }) }
fn other(written: Str, value: Dollars?) -> Mention { :other(OtherAmount { written, value }) }

test "the usual ways to give a total" {
  text = each(
    "Total: $10,800.00",
    "Our total price for the job comes to $10800.",
    "Lump-sum bid of 10,800 dollars",
    "We can do the job for $10,800.",
    "It'll be $10,800 in total, thanks",
    "It'll be $10,800\ntotal.",
    "GRAND TOTAL    USD 10,800",
    "Total price (USD): 10800",
    "Total:\n$10,800",
    "Price total: $10,800",
    "Total for the roof replacement: $10,800",
    "price: 10800\nunit: total",
    "24 squares, total area: 2400 sq ft, $10,800 for the whole job",
  )
  expect mentions(text) == [price(10_800, :total)]
}

test "the usual ways to give a price per square foot" {
  text = each(
    "$4.125 per square foot",
    "$4.125 per square\nfoot",
    "$4.125/sq. ft. installed",
    "$4.125/SF",
    "$4.125 psf",
    "$4.125/ft²",
    "$4.125 a square-foot",
    "Price per sq. ft.: 4.125",
    "Unit: sqft\nUnit price: $4.125",
  )
  expect mentions(text) == [price(4.125, :per_square_foot)]
}

test "the usual ways to give a price per square" {
  text = each(
    "$450 per square.",
    "$450/sq",
    "Price | $450 | per square",
    "Total: $450 (per square)",
    "$450 installed per roofing square",
    "$450 per 100 sq ft",
    "Price per square: 450",
    "Price: 450 per square",
    "Total: $450 per square",
    "$450 total per square",
    "Per square total: $450",
    "Price per square: $450 total",
    "Option 1 - $450 per square",
  )
  expect mentions(text) == [price(450, :per_square)]
}

test "other money isn't the price" {
  text = each(
    "Deposit: $500",
    "Sub-total: $500",
    "Total deposit: $500",
    "Deposit total: $500",
    "Total: $500 a month",
    "Price: $500 per square yard",
    "Price: $500 per sq. m",
    "Total: $500 each",
    "plus $500 per square for tear-off",
    "Decking is $500 per square extra",
    "Deposit $500\nTotal area: 2400 sq ft",
    "Rate  Total\n$500",
  )
  expect mentions(text) == [other("$500", 500)]
}

test "a label doesn't reach the line above" {
  expect mentions("Labor: $4,000\nTotal: $9,000") == [other("$4,000", 4000), price(9000, :total)]
  expect mentions("Dumpster $600\nPer square: $450")
    == [other("$600", 600), price(450, :per_square)]
}

test "a price with no unit gets none" {
  expect mentions(each("Our price is $450.", "We can do it for $450.")) == [:without_unit(450)]
  expect mentions("Price: 450\nUnit: bundle") == [:without_unit(450)]
  expect mentions("Price: 450\nUnit: square\nUnit: sq ft") == [:without_unit(450)]
}

test "a price that isn't one plain amount is unclear" {
  text = each(
    "$400-$450 per square",
    "between $400 and $450 per square",
    "Total: $10,000 to 12,000",
    "starting at $400 per square",
    "Total: $12k",
    "Total: $12 000",
    "Total: $1.234,50",
    "$4,50 per sq ft",
    "$4.12345 per sq ft",
    "Total: $0",
    "Total: $99999999999999999999",
    "Total: $9,000 CAD",
  )
  expect mentions(text).last() is some(:unclear(_))
  expect not mentions(text).any(mention => mention is :price(_))
}

test "a number that isn't dollars isn't read" {
  expect mentions(each("€450 per square", "Total: 24 squares", "Nails: 320 per square")) == []
}

test "a price reads back as it's printed" (quoted: Price) {
  expected: Mention = if is_dotted_total(quoted) {
    :unclear(cost.format_amount(quoted.amount))
  } else {
    :price(quoted)
  }

  expect mentions("{quoted}") == [expected]
}

test "a row with several amounts has no plain total" {
  expect mentions("Total | $4,000 | $6,000") == [:unclear("$4,000"), other("$6,000", 6000)]
}
