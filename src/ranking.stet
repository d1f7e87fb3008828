// Lists the quotes that have expired, and ranks the rest.
import time
import ./cost
import ./terms

pub data Quote {
  sender: Text,
  source: Text,  // where the estimator can find it
  sent_at: Moment,
  sent_on: time.Date,  // on the sender's calendar
  validity: terms.Validity,
  price: terms.Quoted,
  notes: List<Text> = [],  // what the estimator should check before relying on the price

  // Why its file wasn't read. A reading can clear the doubts that say so, but if the cost is then
  // too large, the quote's row still gives this reason.
  file_problem: Text? = none,
}

// A row under "Not compared". `sender` is empty if it isn't known.
pub data NotCompared { source: Text, sender: Text = "", reason: Text }

// What was found in the mail. A non-quote is damaged, or has no sender or sent date, so all that's
// kept of it is its row. Whether a quote gets such a row too is for `compare` to decide.
pub type Item = quote(Quote) | non_quote(NotCompared)

pub fn Item.source(self) -> Str {
  match self {
    :quote(quote) => quote.source
    :non_quote(row) => row.source
  }
}

pub fn Item.sender(self) -> Str {
  match self {
    :quote(quote) => quote.sender
    :non_quote(row) => row.sender
  }
}

pub data Ranked { quote: Quote, cents: cost.Cents }

pub data Comparison {
  ranking: List<Ranked>,
  expired: List<Quote>,

  // These are in the order read, except that the quotes whose cost is too large come last.
  not_compared: List<NotCompared>,
}

// Returns none if that's in doubt, or is after the year 9999.
pub fn Quote.last_valid_day(self) -> time.Date? {
  :clear(period) = @validity else return none
  period.start.plus_days(period.days)
}

fn Quote.is_expired(self, date: time.Date) -> Bool {
  @validity is :clear(period) and time.days_between(period.start, date) > period.days
}

// A quote whose period is in doubt neither ends before the date nor lasts until it.
spec fn ends_before(quote: Quote, date: time.Date) -> Bool {
  quote.validity is :clear(period) and period.start.day_number() + period.days < date.day_number()
}

spec fn lasts_until(quote: Quote, date: time.Date) -> Bool {
  quote.validity is :clear(period) and date.day_number() <= period.start.day_number() + period.days
}

spec fn may_come_before(a: Ranked, b: Ranked) -> Bool {
  a.cents < b.cents or (a.cents == b.cents and a.quote.sent_at <= b.quote.sent_at)
}

spec fn is_in_order(ranking: [Ranked]) -> Bool {
  every i in 0..ranking.size {
    every j in i..ranking.size { may_come_before(ranking[i], ranking[j]) }
  }
}

spec fn must_come_before(a: Ranked, b: Ranked) -> Bool { not may_come_before(b, a) }

spec fn expired_quote(item: Item, date: time.Date) -> Quote? {
  if item is :quote(quote) and ends_before(quote, date) { quote } else { none }
}

spec fn cost_of(quote: Quote, roof: cost.Roof) -> cost.Cents? {
  match quote.price {
    :clear(price) => cost.per_square(price, roof)
    :by_hand(given) => cost.sum_per_square(given.parts, roof)
    :suspect(_, _) | :unclear(_) => none
  }
}

spec fn ranked_entry(item: Item, roof: cost.Roof, date: time.Date) -> Ranked? {
  :quote(quote) = item else return none
  if not lasts_until(quote, date) { return none }
  Ranked { quote, cents: try cost_of(quote, roof) }
}

// Whether it's a quote that's still valid, but at a cost that's too large to work out.
spec fn is_too_costly(item: Item, roof: cost.Roof, date: time.Date) -> Bool {
  :quote(quote) = item else return false
  lasts_until(quote, date) and match quote.price {
    :clear(price) | :suspect(price, _) => cost.per_square(price, roof) is none
    :by_hand(given) => cost.sum_per_square(given.parts, roof) is none
    :unclear(_) => false
  }
}

// Whatever belongs nowhere else is a non-quote, or a quote that's in doubt.
spec fn is_left_over(item: Item, roof: cost.Roof, date: time.Date) -> Bool {
  ranked_entry(item, roof, date) is none
    and expired_quote(item, date) is none
    and not is_too_costly(item, roof, date)
}

// Whether `listed` names each of the items, in order, and nothing else.
spec fn lists_each(listed: [NotCompared], items: [Item]) -> Bool {
  listed.size == items.size and every at, item in items {
    match item {
      :non_quote(row) => listed[at] == row
      :quote(quote) => listed[at].source == quote.source and listed[at].sender == quote.sender
    }
  }
}

pub fn compare(items: [Item], roof: cost.Roof, date: time.Date) -> Comparison {
  // The ranking has each quote that lasts until the date and has a cost, once and at that cost, and
  // nothing else. So no expired quote is ranked, and no offer that can still be taken is lost.
  spec rankable = items.filter_map(item => ranked_entry(item, roof, date))
  claim is_permutation(result.ranking, rankable)

  // The lowest cost comes first, and a tie goes to the quote that was sent earlier.
  claim is_in_order(result.ranking)

  // Quotes of the same cost that were sent at the same instant stay in the order read.
  claim keeps_ties(result.ranking, rankable, must_come_before)

  // Each quote whose period ended before the date is listed as expired, and no other is.
  claim result.expired == items.filter_map(item => expired_quote(item, date))

  // All the rest is listed as not compared, and the costs that are too large come last.
  claim lists_each(
    result.not_compared,
    items.filter(item => is_left_over(item, roof, date))
      + items.filter(item => is_too_costly(item, roof, date)),
  )

  // Between them, the three lists have one entry for each item.
  claim result.ranking.size + result.expired.size + result.not_compared.size == items.size

  var ranking = List<Ranked>(), expired = List<Quote>()
  var not_compared = List<NotCompared>(), too_costly = List<NotCompared>()
  for at, item in items {
    invariant lists_each(not_compared, items[..at].filter(done => is_left_over(done, roof, date)))
    invariant lists_each(too_costly, items[..at].filter(done => is_too_costly(done, roof, date)))

    match item {
      :non_quote(listed) => not_compared.push(listed)
      :quote(quote) if quote.is_expired(date) => expired.push(quote)
      :quote(quote) if quote.validity is :unclear(doubt) => not_compared.push(
        quote.doubtful_row(if quote.price is :unclear(first) { first } else { doubt })
      )
      :quote(quote) => match quote.price {
        :clear(price) => match cost.per_square(price, roof) {
          some(cents) => ranking.push(Ranked { quote, cents })
          none => too_costly.push(quote.too_costly_row())
        }
        :by_hand(given) => match cost.sum_per_square(given.parts, roof) {
          some(cents) => ranking.push(Ranked { quote, cents })
          none => too_costly.push(quote.too_costly_row())
        }
        :suspect(price, _) if cost.per_square(price, roof) is none =>
          too_costly.push(quote.too_costly_row())
        :suspect(_, doubt) | :unclear(doubt) => not_compared.push(quote.doubtful_row(doubt))
      }
    }
  }

  prove ranking == rankable
  sort(edit ranking)
  not_compared.append(too_costly)
  Comparison { ranking, expired, not_compared }
}

fn sort(edit ranking: List<Ranked>) {
  claim is_in_order(ranking) and keeps_ties(ranking, old ranking, must_come_before)

  ranking.sort_by(entry => (entry.cents, entry.quote.sent_at))
}

fn Quote.doubtful_row(self, doubt: terms.Doubt) -> NotCompared {
  NotCompared { source: @source, sender: @sender, reason: "{doubt}" }
}

fn Quote.too_costly_row(self) -> NotCompared {
  reason = @file_problem else "its cost per square is too large to work out"
  NotCompared { source: @source, sender: @sender, reason }
}

// The day that the report prints as a quote's last is the last on which it's ranked.
pub proof fn valid_through_its_last_day(quote: Quote, date: time.Date) {
  claim if quote.last_valid_day() is some(last) {
    quote.is_expired(date) == (last.day_number() < date.day_number())
  }
}
