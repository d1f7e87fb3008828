// Sets aside the quotes that have expired, and ranks the rest.
import time
import ./cost
import ./terms

pub data Quote {
  sender: Text,
  source: Text,  // where the estimator can find it
  sent_at: Moment,
  sent_on: time.Date,     // on the sender's calendar
  valid_from: time.Date,  // day 0 of its period
  valid_days: Size,
  price: terms.Quoted,
  notes: List<Text> = [],  // what the estimator should check before relying on the price
}

// `sender` is empty if it isn't known.
pub data Unread { source: Text, sender: Text = "", reason: Text }

// One list holds both, since a quote with a doubtful price ends up among the unread, in its place.
pub type Item = quote(Quote) | unread(Unread)

pub data Ranked { quote: Quote, cents: cost.Cents }

pub data Comparison {
  ranking: List<Ranked>,
  expired: List<Quote>,
  unread: List<Unread>,
  too_costly: List<Quote>,  // still valid, but at a cost that's too large to work out
}

// Returns none if that's after the year 9999.
pub fn Quote.last_valid_day(self) -> time.Date? { @valid_from.plus_days(@valid_days) }

fn Quote.is_expired(self, date: time.Date) -> Bool {
  time.days_between(@valid_from, date) > @valid_days
}

spec fn ends_before(quote: Quote, date: time.Date) -> Bool {
  quote.valid_from.day_number() + quote.valid_days < date.day_number()
}

spec fn may_come_before(a: Ranked, b: Ranked) -> Bool {
  a.cents < b.cents or (a.cents == b.cents and a.quote.sent_at <= b.quote.sent_at)
}

spec fn expired_quote(item: Item, date: time.Date) -> Quote? {
  if item is :quote(quote) and ends_before(quote, date) { quote } else { none }
}

spec fn cost_of(quote: Quote, roof: cost.Roof) -> cost.Cents? {
  if quote.price is :clear(price) { cost.per_square(price, roof) } else { none }
}

pub fn compare(items: [Item], roof: cost.Roof, date: time.Date) -> Comparison {
  claim every entry in result.ranking { not ends_before(entry.quote, date) }
  claim result.expired == items.filter_map(item => expired_quote(item, date))
  claim every entry in result.ranking {
    items.has(:quote(entry.quote)) and cost_of(entry.quote, roof) == entry.cents
  }

  claim every i in 0..result.ranking.size {
    every j in i..result.ranking.size { may_come_before(result.ranking[i], result.ranking[j]) }
  }

  // No offer that can still be taken is lost, and none is counted twice.
  claim every item in items {
    if item is :quote(quote) and not ends_before(quote, date) and cost_of(quote, roof) is not none {
      any entry in result.ranking { entry.quote == quote }
    }
  }

  claim result.ranking.size + result.expired.size + result.unread.size + result.too_costly.size
    == items.size

  var ranking = List<Ranked>(), expired = List<Quote>()
  var unread = List<Unread>(), too_costly = List<Quote>()
  for at, item in items {
    invariant every done in items[..at] {
      if done is :quote(seen) and not ends_before(seen, date) and cost_of(seen, roof) is not none {
        any entry in ranking { entry.quote == seen }
      }
    }

    match item {
      :unread(listed) => unread.push(listed)
      :quote(quote) if quote.is_expired(date) => expired.push(quote)
      :quote(quote) => match quote.price {
        :clear(price) => match cost.per_square(price, roof) {
          some(cents) => ranking.push(Ranked { quote, cents })
          none => too_costly.push(quote)
        }
        :suspect(rate, _) if cost.per_square(rate, roof) is none => too_costly.push(quote)
        :suspect(_, doubt) | :unclear(doubt) => unread.push(quote.as_unread(doubt))
      }
    }
  }

  ranking.sort_by(entry => (entry.cents, entry.quote.sent_at))
  Comparison { ranking, expired, unread, too_costly }
}

fn Quote.as_unread(self, doubt: terms.Doubt) -> Unread {
  Unread { source: @source, sender: @sender, reason: "{doubt}" }
}

// The day that the report prints as a quote's last is the last on which it's ranked.
pub proof fn valid_through_its_last_day(quote: Quote, date: time.Date) {
  claim if quote.last_valid_day() is some(last) {
    quote.is_expired(date) == (last.day_number() < date.day_number())
  }
}
