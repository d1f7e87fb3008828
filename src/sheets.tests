import time
import ./samples { Thousands, Units }
import ./terms { Findings }

fn terms_of(sheet: Str) -> Text {
  var findings = Findings {}
  findings.add_text(to_text(sheet))
  settled = findings.settle(time.date(Moment.epoch()))
  if settled.price is :unclear(doubt) { fail doubt }
  match settled.validity {
    :clear(period) => "{settled.price}, {period.days} days"
    :unclear(doubt) => fail doubt
  }
}

test "a header labels the one row below it" {
  sheet = each(
    "Contractor,Price,Unit,Valid days\r\nAcme,450,per square,30\r\n",
    "\u{feff}price_per_square;days_valid\n450.00;30\n",
  )
  expect terms_of(sheet) == "$450.00 per square, 30 days"
}

test "in any other sheet, a row starts with its label" {
  sheet = each(
    "Total,10800\nValid days,30\n",
    "Total,10800\n,\nValid days,30\n",
    "Item,Qty,Total\nShingles,24,6000\nLabor,1,4800\n,Total,\"$10,800\"\nValid for,30 days,\n",
  )
  expect terms_of(sheet) == "$10,800.00 in total, 30 days"
}

test "an amount that's split at its comma isn't read as its first digits" {
  expect terms_of("Valid days,Total\n30,$10,800\n") fails UnevenRow {}
  expect terms_of("Total,$10,800\nValid days,30\n") fails terms.Doubt.unclear_price(_)
}

test "an amount isn't read as its first digits when the rest fits an empty column" {
  expect terms_of("Total,Valid days,Notes\n$10,800,30\n") fails UnevenRow {}
}

test "wherever an amount with a comma is, it's read in full or not at all" (
  thousands: Thousands,
  units: Units,
) {
  quote = each("", "\"")
  amount = "{quote}${thousands},{units.zero_pad(3)}{each("", ".00")}{quote}"
  sheet = each(
    "Total,Valid days{each("", ",Notes", ",Notes,Rep")}\n{amount},30\n",
    "Valid days,Total{each("", ",Notes")}\n30,{amount}\n",
    "Total{each(",", ": ")}{amount}\nValid days,30\n",
  )
  read = terms_of(sheet) catch _ {
    expect quote == "" or sheet.contains(": ")
    return
  }

  expect read == "${thousands},{units.zero_pad(3)}.00 in total, 30 days"
}

test "only a comma can split an amount" {
  expect terms_of("Price per square;Valid days\n$450;120\n") == "$450.00 per square, 120 days"
  expect terms_of("Price per square,Valid days\n$450.00,120\n") == "$450.00 per square, 120 days"
}
