fn periods(text: Str) -> List<Period> { find(Tokens(text)) }

test "the usual ways to say 30 days" {
  text = each(
    "This quote is valid for 30 days.",
    "VALID 30 DAYS",
    "Validity: 30 calendar days",
    "Price is good for\n30 days from the date of this message.",
    "We will hold this price for thirty days.",
    "Valid for a period of thirty (30) days",
    "Offer expires in 30 days",
    "Offer stands for 30 days",
    "with a 30-day validity",
    "Valid days: 30",
    "days_valid = 30\nthanks",
    "Validity (days): 30",
    "Includes a 10 year warranty\nValid for 30 days",
    "Includes the permit and the quote is good for 30 days",
  )
  expect periods(text) == [:days(30)]
}

test "weeks are counted in days" {
  expect periods("good for two weeks") == [:days(14)]
  expect periods("valid for forty-five (45) days") == [:days(45)]
  expect periods("valid 1 day") == [:days(1)]
}

test "other spans of time aren't the quote's" {
  text = each(
    "The work takes 5 days.",
    "Payment is net 30 days.",
    "Our warranty is good for 90 days.",
    "Our warranty is\ngood for 90 days.",
    "Valid until 2027-02-01",
    "Work takes 5 days\nValidity: 30",
  )
  expect periods(text) == []
}

test "a period that isn't calendar days from the message is unclear" {
  text = each(
    "valid for 10 business days",
    "valid for 1 month",
    "Valid for 15-30 days",
    "Valid for twenty-one days",
    "valid for 1.5 days",
    "valid for 99999999999999999999 days",
    "valid for 9000000000000000000 days",
    "valid for 9000000000000000000 weeks",
    "valid for 30 days from Dec 1",
    "valid for 30 days from the 1st of December",
    "valid for 30 days from 12.01.2026",
    "valid for 30 days, or until 1/5",
  )
  expect periods(text) == [:unclear]
}

test "every period is reported" {
  expect periods("Valid 30 days. Correction: valid 10 days.") == [:days(30), :days(10)]
}
