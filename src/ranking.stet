// Sets aside the quotes that have expired, and ranks the rest.
import time
import ./cost

pub data Quote {
  sender: Text,
  source: Text,  // where the estimator can find it
  sent_at: Moment,
  sent_on: time.Date,     // on the sender's calendar
  valid_from: time.Date,  // day 0 of its period
  valid_days: Size,
  price: cost.Price,
  notes: List<Text> = [],  // what the estimator should check before relying on the price
}

pub data Ranked { quote: Quote, cents: cost.Cents }

pub data Comparison {
  ranking: List<Ranked>,
  expired: List<Quote>,
  too_costly: List<Quote>,  // still valid, but at a cost that's too large to work out
}

// Returns none if that's after the year 9999.
pub fn Quote.last_valid_day(self) -> time.Date? { @valid_from.plus_days(@valid_days) }

fn Quote.is_expired(self, date: time.Date) -> Bool {
  time.days_between(@valid_from, date) > @valid_days
}

spec fn ends_before(quote: Quote, date: time.Date) -> Bool {
  quote.valid_from.day_number() + quote.valid_days < date.day_number()
}

spec fn may_come_before(a: Ranked, b: Ranked) -> Bool {
  a.cents < b.cents or (a.cents == b.cents and a.quote.sent_at <= b.quote.sent_at)
}

pub fn compare(quotes: [Quote], roof: cost.Roof, date: time.Date) -> Comparison {
  claim every entry in result.ranking { not ends_before(entry.quote, date) }
  claim result.expired == quotes.filter(quote => ends_before(quote, date))
  claim every entry in result.ranking {
    quotes.has(entry.quote) and cost.per_square(entry.quote.price, roof) == entry.cents
  }

  claim every i in 0..result.ranking.size {
    every j in i..result.ranking.size { may_come_before(result.ranking[i], result.ranking[j]) }
  }

  // No offer that can still be taken is lost, and none is counted twice.
  claim every quote in quotes {
    if not ends_before(quote, date) and cost.per_square(quote.price, roof) is not none {
      any entry in result.ranking { entry.quote == quote }
    }
  }

  claim result.ranking.size + result.expired.size + result.too_costly.size == quotes.size

  var ranking = List<Ranked>(), expired = List<Quote>(), too_costly = List<Quote>()
  for at, quote in quotes {
    invariant every seen in quotes[..at] {
      if not ends_before(seen, date) and cost.per_square(seen.price, roof) is not none {
        any entry in ranking { entry.quote == seen }
      }
    }

    if quote.is_expired(date) {
      expired.push(quote)
    } else if cost.per_square(quote.price, roof) is some(cents) {
      ranking.push(Ranked { quote, cents })
    } else {
      too_costly.push(quote)
    }
  }

  ranking.sort_by(entry => (entry.cents, entry.quote.sent_at))
  Comparison { ranking, expired, too_costly }
}

// The day that the report prints as a quote's last is the last on which it's ranked.
pub proof fn valid_through_its_last_day(quote: Quote, date: time.Date) {
  claim if quote.last_valid_day() is some(last) {
    quote.is_expired(date) == (last.day_number() < date.day_number())
  }
}
