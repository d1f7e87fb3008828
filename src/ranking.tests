import ./samples { day }

const roof = cost.Roof { area: 2400, rise: 6 }

fn quote_of(
  sender: Str,
  total: cost.Amount,
  sent: Str = "2027-01-01",
  valid_days: Size = 30,
) -> Quote {
  Quote {
    sender,
    source: "",
    sent_at: day(sent).start_of_day(),
    sent_on: day(sent),
    validity: :clear(terms.DatedPeriod { start: day(sent), days: valid_days }),
    price: :clear(cost.Price { amount: total, unit: :total }),
  }
}

fn ranked_senders(quotes: [Quote], date: Str) -> Text {
  compare(quotes.map(quote => Item.quote(quote)), roof, day(date)).ranking
    .map(entry => copy entry.quote.sender)
    .join(" ")
}

test "the cheapest comes first" {
  quotes = [quote_of("c", 12_000), quote_of("a", 9000), quote_of("b", 10_000)]
  expect ranked_senders(quotes, "2027-01-07") == "a b c"
  expect ranked_senders([], "2027-01-07") == ""
}

test "a tie in whole cents goes to the earlier quote, even if it asks a little more" {
  quotes = [quote_of("late", 9600, "2027-01-03"), quote_of("early", 9600.11, "2027-01-02")]
  expect ranked_senders(quotes, "2027-01-07") == "early late"
}

test "quotes that tie and were sent at the same instant stay in the order read" {
  // The names count down, so that sorting by them would show.
  tied = List.filled_by(each(2, 100), at => quote_of("{999 - at}", 9600))
  expect ranked_senders(tied + [quote_of("cheap", 9000)], "2027-01-07")
    == "cheap {tied.map(quote => copy quote.sender).join(" ")}"
}

test "a quote is ranked on its last day, and has expired on the next" {
  quote = quote_of("a", 9000)
  expect quote.last_valid_day() == day("2027-01-31")
  expect ranked_senders([quote], "2027-01-31") == "a"
  expect compare([:quote(quote)], roof, day("2027-02-01"))
    == Comparison { ranking: [], expired: [quote], not_compared: [] }
}

test "a period counts a leap day, and may be empty or outlast the calendar" {
  expect ranked_senders([quote_of("a", 1, "2028-02-01", 29)], "2028-03-02") == ""
  expect ranked_senders([quote_of("a", 1, valid_days: 0)], "2027-01-01") == "a"
  expect ranked_senders([quote_of("a", 1, valid_days: 0)], "2027-01-02") == ""
  expect ranked_senders([quote_of("a", 1, valid_days: 1 << 50)], "9999-12-31") == "a"
}

test "a quote whose cost can't be held isn't compared" {
  row = NotCompared {
    source: "",
    sender: "a",
    reason: "its cost per square is too large to work out",
  }

  quote = quote_of("a", 900_000_000_000_000)
  expect compare([:quote(quote)], cost.Roof { area: 0.01, rise: 6 }, day("2027-01-07"))
    == Comparison { ranking: [], expired: [], not_compared: [row] }
}

test "a quote whose period is in doubt is listed, and an unclear price is the first reason" {
  price = cost.Price { amount: 400, unit: :per_square }
  (quoted, doubt) = each(
    (terms.Quoted.clear(price), terms.Doubt.no_validity),
    (terms.Quoted.suspect(price, :rate_and_waste), terms.Doubt.no_validity),
    (terms.Quoted.unclear(:no_price), terms.Doubt.no_price),
  )
  quote = Quote { ..quote_of("a", 1), price: quoted, validity: :unclear(:no_validity) }
  expect compare([:quote(quote)], roof, day(each("2027-01-07", "9999-12-31"))).not_compared
    == [NotCompared { source: "", sender: "a", reason: "{doubt}" }]
}
