import ./samples { day, is_dotted_total }

const sent_on = day("2027-01-04")

fn period(start: time.Date, days: Size) -> Validity { :clear(DatedPeriod { start, days }) }

fn terms_of(text: Str) -> Terms {
  var findings = Findings {}
  findings.add_text(text)
  findings.settle(sent_on)
}

test "one price and one period make the terms" {
  expect terms_of("Total: $9,000, with $500 down. Again, $500 down. Valid for 30 days.") == Terms {
    price: :clear(Price { amount: 9000, unit: :total }),
    validity: period(sent_on, 30),
    other_amounts: ["$500"],
  }
}

test "the terms may be repeated" {
  again = each("$450/sq", "$4.50 per sq ft", "Our price is $450", "good for 2 weeks")
  expect terms_of("$450 per square, valid 14 days. {again}").price
    == :clear(Price { amount: 450, unit: :per_square })
}

test "a rate that's given both ways may be repeated without its unit, in either order" {
  both = each("$4.50 per sq ft ($450 per square)", "$450 per square ($4.50 per sq ft)")
  expect terms_of("{both}. Our price is $450. Valid 14 days.").price
    == :clear(Price { amount: 450, unit: :per_square })
  expect terms_of("{both}. Our price is $4.50. Valid 14 days.").price
    == :clear(Price { amount: 4.5, unit: :per_square_foot })
  expect terms_of("{both}. Our price is $45. Valid 14 days.").price == :unclear(:no_unit(45))
}

test "a missing or unclear term is a doubt" {
  expect terms_of("Deposit $500. Valid 30 days.").price is :unclear(:no_price)
  expect terms_of("Price: $450. Valid 30 days.").price is :unclear(:no_unit(_))
  expect terms_of("Price: $9,000. Decking is $3/sf. Valid 30 days.").price is :unclear(:no_unit(_))
  expect terms_of("$400-$450 per square. Valid 30 days.").price is :unclear(:unclear_price(_))
  expect terms_of("$450 per square").validity is :unclear(:no_validity)
  expect terms_of("$450 per square, valid 5 business days").validity is :unclear(:unclear_validity)
}

test "a price is kept when its period is in doubt" {
  expect terms_of("Total: $9,000, with $500 down.") == Terms {
    price: :clear(Price { amount: 9000, unit: :total }),
    validity: :unclear(:no_validity),
    other_amounts: ["$500"],
  }
}

test "terms that disagree are a doubt" {
  expect terms_of("$450 per square or $4.40/sf. Valid 30 days.").price
    is :unclear(:two_prices(_, _))
  expect terms_of("$450 per square. Total: $450. Valid 30 days.").price
    is :unclear(:two_prices(_, _))
  expect terms_of("$450 per square. Valid 30 days. Good for 10 days.").validity
    is :unclear(:two_periods(30, 10))
}

test "any price and period can be read" (price: Price, valid_days: Size) {
  quoted: Quoted = if is_dotted_total(price) {
    :unclear(:unclear_price(cost.format_amount(price.amount)))
  } else {
    :clear(price)
  }

  expect terms_of("We quote {price}, valid for {valid_days} days.")
    == Terms { price: quoted, validity: period(sent_on, valid_days), other_amounts: [] }
}

test "the period starts at the quote's own date, if that's before it was sent" {
  words = "$450/sq, valid 30 days"
  expect terms_of("Date: 11/1/2026\n{words}").validity == period(day("2026-11-01"), 30)
  expect terms_of("Date: 11/1/2027\n{words}").validity == period(sent_on, 30)
  expect terms_of("Date: Nov 1\n{words}").validity is :unclear(:unclear_date)
}

test "of several dates of issue the earliest counts, and an end date never starts the period" {
  dates = each("Date: 12/20/2026\nIssued: 12/10/2026", "Date: 12/10/2026\nIssued: 12/20/2026")
  expect terms_of("{dates}\n$450/sq, valid 30 days").validity == period(day("2026-12-10"), 30)
  expect terms_of("Expires: 1/3/2027\n$450/sq, valid 0 days").validity is :unclear(:ends_sooner(_))
}

test "an end date can't come before the days run out" {
  words = "$450/sq, valid 30 days"
  expect terms_of("{words}\nExpires: 2027-02-03").validity == period(sent_on, 30)
  expect terms_of("{words}\nExpires: 2027-02-02").validity is :unclear(:ends_sooner(_))
}

fn verdict(text: Str) -> Text {
  match terms_of("$450/sq, valid 30 days. {text}").price {
    :clear(_) => "clear"
    :suspect(_, doubt) | :unclear(doubt) => "{doubt}"
    :by_hand(_) => panic("only a reading gives that")
  }
}

test "an oddly written amount stops a rate, unless it's surely small" {
  expect verdict(each("Permit $0", "Nails $0.12345", "Boots $4,50", "Crane $999.99999")) == "clear"
  expect verdict("Crane $1,000.00001") == "it gives a rate and also $1,000.00"
  expect verdict("Bond $1,00,000") == "it gives a rate and also $100,000.00"
  garbled = each("$1.234,50", "$1.234.567", "$99999999999999999999")
  expect verdict("Crane $1,500. Bond {garbled}") == "it gives a rate and also {garbled}"
}

test "an amount counts in full if its thousands are abbreviated or set apart" {
  written = each("$12.9k", "$12.9K", "$12.9\nthousand", "$0.0129 million", "$12 900", "$12 900.00")
  expect verdict("Your investment: {written}") == "it gives a rate and also $12,900.00"
  expect verdict("Insured for {each("$2M", "$2 000 000")}.")
    == "it gives a rate and also $2,000,000.00"
  expect verdict("Crane $1,500 200 ft") == "it gives a rate and also $1,500.00"
  small = each("$0.9k", "$600 K-style gutters", "$90\n120 ft of trim", "$2.50 200", "$90\nM. Jones")
  expect verdict("Extras: {small}") == "clear"
}
