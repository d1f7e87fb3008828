// Decides a quote's price and validity from all that its texts say, and refuses to guess.
import time
import ./amounts { OtherAmount, large_amount }
import ./cost { Amount, Dollars, Price }
import ./dates
import ./prices
import ./remarks
import ./tokens { Tokens }
import ./validity

pub data Findings {
  mentions: List<prices.Mention> = [],
  periods: List<validity.Period> = [],
  period_starts: List<time.Date?> = [],  // what a period may run from, or none if it can't be read
  quote_dates: List<dates.QuoteDate> = [],
  may_include_waste: Bool = false,
  names_a_rate: Bool = false,
}

// `other_amounts` are the sums of money that were mentioned beside a clear price.
pub data Terms { price: Quoted, validity: Validity, other_amounts: List<Text> }

// `start` is day 0.
pub data DatedPeriod { start: time.Date, days: Size }

pub type Validity = clear(DatedPeriod) | unclear(Doubt)

// Only a clear price or the estimator's own can be ranked, but a quote can expire without one.
pub type Quoted =
  | clear(Price)
  | suspect(Price, Doubt)  // a price that was read, but may not be what the job costs
  | unclear(Doubt)
  | by_hand(GivenPrice)

// A price that the estimator gave in a reading.
pub data GivenPrice { written: Text, parts: List<cost.Part> }

pub Quoted is Shown {
  fn text(self) -> Text {
    match self {
      :clear(price) => "{price}"
      :suspect(_, _) | :unclear(_) => "unclear"
      :by_hand(given) => given.written
    }
  }
}

pub type Doubt =
  | unreadable_file(reason: Text)
  | no_price
  | no_unit(Amount)
  | unclear_price(Text)
  | maybe_count(Text)
  | two_prices(Price, Price)
  | total_and_larger_amount(OtherAmount)
  | rate_and_large_amount(OtherAmount)
  | rate_and_waste
  | no_validity
  | unclear_validity
  | two_periods(Size, Size)
  | unclear_date
  | ends_sooner(time.Date)

pub Doubt is Shown {
  fn text(self) -> Text {
    match self {
      :unreadable_file(reason) => reason
      :no_price => "no total, price per square foot or price per square was found"
      :no_unit(amount) => "it doesn't say whether {cost.format_amount(amount)} is a total or a rate"
      :unclear_price(written) => "the price at {written} isn't one plain amount of dollars"
      :maybe_count(written) => "{written} may be an area or a count"
      :two_prices(a, b) => "it gives more than one price: {a} and {b}"
      :total_and_larger_amount(other) => "it gives a total and also {other.in_full()}"
      :rate_and_large_amount(other) => "it gives a rate and also {other.in_full()}"
      :rate_and_waste => "its rate may already include waste"
      :no_validity => "it doesn't say how many days it stays valid"
      :unclear_validity => "its validity isn't a number of calendar days from when it was sent"
      :two_periods(a, b) => "it gives more than one validity period: {a} and {b} days"
      :unclear_date => "it has a date of its own that can't be read"
      :ends_sooner(end) => "it ends on {end}, before its days run out"
    }
  }
}

// An amount of this size beside a total is usually the roofer's insurance.
const insured_amount: Dollars = 1_000_000

// Whether `whole` has all that was found in the parts, and nothing else.
pub spec fn is_join(whole: Findings, parts: [Findings]) -> Bool {
  whole.mentions == parts.flat_map(part => part.mentions)
    and whole.periods == parts.flat_map(part => part.periods)
    and whole.period_starts == parts.flat_map(part => part.period_starts)
    and whole.quote_dates == parts.flat_map(part => part.quote_dates)
    and whole.may_include_waste == parts.any(part => part.may_include_waste)
    and whole.names_a_rate == parts.any(part => part.names_a_rate)
}

pub fn Findings.add_text(edit self, text: Str) {
  claim @mentions == old @mentions + prices.find(Tokens(text))
  claim @periods == old @periods + validity.find(Tokens(text))
  claim @period_starts == old @period_starts + validity.find_starts(Tokens(text))
  claim @quote_dates == old @quote_dates + dates.find(Tokens(text))
  claim @may_include_waste == (old @may_include_waste or remarks.may_include_waste(Tokens(text)))
  claim @names_a_rate == (old @names_a_rate or remarks.names_a_rate(Tokens(text)))

  tokens = Tokens(text)
  @mentions.append(prices.find(tokens))
  @periods.append(validity.find(tokens))
  @period_starts.append(validity.find_starts(tokens))
  @quote_dates.append(dates.find(tokens))
  if remarks.may_include_waste(tokens) { @may_include_waste = true }
  if remarks.names_a_rate(tokens) { @names_a_rate = true }
}

pub fn Findings.add(edit self, other: Findings) {
  claim is_join(self, [old self, other])

  @mentions.extend(other.mentions)
  @periods.extend(other.periods)
  @period_starts.extend(other.period_starts)
  @quote_dates.extend(other.quote_dates)
  if other.may_include_waste { @may_include_waste = true }
  if other.names_a_rate { @names_a_rate = true }
}

pub fn Findings.names_a_price(self) -> Bool {
  claim result == any found in @mentions {
    found is :price(_) | :without_unit(_) | :unclear(_) | :maybe_count(_)
  }

  @mentions.any(found => found is not :other(_))
}

pub fn Findings.is_dated(self) -> Bool { @quote_dates.any(stated => stated is :issued(_)) }

// The price and the period are settled apart, so a doubt about one doesn't lose the other. Whatever
// is wrong with its price, a quote with a clear period can expire.
pub fn Findings.settle(self, sent_on: time.Date) -> Terms {
  claim result.price == @settle_price() and result.validity == @settle_validity(sent_on)

  price = @settle_price()
  var other_amounts = List<Text>()
  if price is :clear(_) {
    other_amounts = Set.of(@mentions.filter_map(written_amount)).keys()
  }

  Terms { price, validity: @settle_validity(sent_on), other_amounts }
}

fn Findings.settle_price(self) -> Quoted {
  // A price is unclear just if there's none that all the rest agrees with. One that isn't plain, or
  // may be an area or a count, agrees with none.
  claim (result is :unclear(_)) == not has_one_price(@mentions)

  // Otherwise it's a price that was found, and nothing that was found contradicts it.
  claim result is not :by_hand(_)
  claim if result is :clear(price) | :suspect(price, _) {
    @mentions.has(:price(price)) and @mentions.all(found => agrees(found, price))
  }

  // That price is held back just if the rule for a total, or the rule for a rate, says so.
  claim if result is :clear(price) | :suspect(price, _) {
    (result is :suspect(_, _)) == holds_back(self, price)
  }

  @judge(agreed_price(@mentions)) catch doubt { Quoted.unclear(doubt) }
}

fn Findings.settle_validity(self, sent_on: time.Date) -> Validity {
  // A period is only in doubt for the reasons that `has_clear_period` gives.
  claim (result is :clear(_)) == has_clear_period(self, sent_on)

  // Its length is that of every period that was found.
  claim if result is :clear(period) {
    not @periods.is_empty() and @periods.all(found => found == :days(period.days))
  }

  // Mailing an old quote again doesn't renew it, and nor does dating it ahead.
  claim if result is :clear(period) {
    period.start <= sent_on and every stated in @quote_dates {
      if stated is :issued(date) { period.start <= date }
    }
  }

  // The days are never counted from later than a date that the quote may count them from.
  claim if result is :clear(period) { is_no_later(period.start, @period_starts) }

  // It starts no earlier than it has to, so a live quote is never shown as expired.
  claim if result is :clear(period) {
    period.start == sent_on or @quote_dates.has(:issued(period.start))
  }

  Validity.clear(@agreed_period(sent_on)) catch doubt { Validity.unclear(doubt) }
}

// What a cover note or a sheet of terms says is never overlooked: not a shorter period or an older
// date, nor another price, a large amount, a rate's unit or waste.
pub proof fn no_text_is_overlooked(texts: [Findings], whole: Findings, sent_on: time.Date) {
  require is_join(whole, texts)

  spec settled = whole.settle(sent_on)
  claim every text in texts { heeds_period(settled, text) }
  claim every text in texts { heeds_price(settled, text) }
}

spec fn heeds_period(settled: Terms, text: Findings) -> Bool {
  :clear(DatedPeriod { start, days }) = settled.validity else return true
  if not is_no_later(start, text.period_starts) { return false }
  text.periods.all(found => found == :days(days)) and every stated in text.quote_dates {
    match stated {
      :issued(date) => start <= date
      :ends(end) => start.day_number() + days <= end.day_number()
      :unclear => false
    }
  }
}

spec fn heeds_price(settled: Terms, text: Findings) -> Bool {
  :clear(price) = settled.price else return true
  text.mentions.all(found => agrees(found, price)) and not holds_back(text, price)
}

spec fn holds_back(findings: Findings, price: Price) -> Bool {
  if price.unit == :total {
    holds_back_total(findings, price.amount)
  } else {
    holds_back_rate(findings)
  }
}

// The quote names more money than the total, short of a million. Or else the total may be the price
// of one square, which is never taken for that of the whole job.
spec fn holds_back_total(findings: Findings, total: Amount) -> Bool {
  findings.mentions.any(found => may_exceed(found, total))
    or (total < 1000 and findings.names_a_rate)
}

// Another amount may be the job's real price, or the rate may have waste in it already.
spec fn holds_back_rate(findings: Findings) -> Bool {
  not findings.mentions.all(is_small_if_other) or findings.may_include_waste
}

spec fn is_no_later(start: time.Date, period_starts: [time.Date?]) -> Bool {
  every found in period_starts { found is some(date) and start <= date }
}

// Whether the quote was sent or issued by that date.
spec fn is_made_by(findings: Findings, sent_on: time.Date, date: time.Date) -> Bool {
  sent_on <= date
    or any stated in findings.quote_dates { stated is :issued(issued) and issued <= date }
}

// There's one number of days, every date can be read, the days can't run from before the quote was
// made, and no end date cuts them short.
spec fn has_clear_period(findings: Findings, sent_on: time.Date) -> Bool {
  some(:days(days)) = findings.periods.first() else return false
  may_start_sooner = any found in findings.period_starts {
    not (found is some(date) and is_made_by(findings, sent_on, date))
  }

  if may_start_sooner { return false }
  findings.periods.all(found => found == :days(days)) and every stated in findings.quote_dates {
    match stated {
      :issued(_) => true
      :unclear => false
      :ends(end) => sent_on.day_number() + days <= end.day_number()
        or any start in findings.quote_dates {
          start is :issued(date) and date.day_number() + days <= end.day_number()
        }
    }
  }
}

spec fn has_one_price(mentions: [prices.Mention]) -> Bool {
  any mention in mentions {
    mention is :price(price) and mentions.all(found => agrees(found, price))
  }
}

spec fn agrees(mention: prices.Mention, price: Price) -> Bool {
  match mention {
    :price(found) => found == price or restates(found, price) or restates(price, found)
    :without_unit(amount) => amount == price.amount
    :unclear(_) | :maybe_count(_) => false
    :other(_) => true
  }
}

spec fn is_small_if_other(mention: prices.Mention) -> Bool {
  if mention is :other(other) { other.value is some(value) and value < 1000 } else { true }
}

// Whether the mention, of whatever kind, may be more than the total and less than a million.
spec fn may_exceed(mention: prices.Mention, total: Amount) -> Bool {
  match mention {
    :price(found) => total < found.amount < 1_000_000
    :without_unit(amount) => total < amount < 1_000_000
    :unclear(_) | :maybe_count(_) => true
    :other(other) => if other.value is some(value) { total < value < 1_000_000 } else { true }
  }
}

spec fn restates(by_foot: Price, by_square: Price) -> Bool {
  by_foot.unit == :per_square_foot
    and by_square.unit == :per_square
    and by_square.amount.units == 100 * by_foot.amount.units
}

fn agreed_price(mentions: [prices.Mention]) -> Price {
  claim succeeds == has_one_price(mentions)
  claim if succeeds {
    mentions.has(:price(result)) and mentions.all(found => agrees(found, result))
  }

  var price: Price? = none
  for at, mention in mentions {
    invariant every seen in mentions[..at] {
      if seen is :price(_) | :unclear(_) | :maybe_count(_) {
        price is some(first) and agrees(seen, first)
      }
    }

    if mention is :unclear(written) { fail Doubt.unclear_price(written) }
    if mention is :maybe_count(written) { fail Doubt.maybe_count(written) }
    :price(found) = mention else continue
    first = price else found
    if not is_same_price(first, found) { fail Doubt.two_prices(first, found) }
    price = first
  }

  // A message may repeat its attachment's price and leave out the unit. If a rate was given both
  // ways, it may repeat either.
  if mentions.first_where(found => found is :without_unit(_)) is some(:without_unit(amount)) {
    price = price_with(amount, mentions)
  }

  for mention in mentions {
    if mention is :without_unit(amount) and amount != price?.amount { fail Doubt.no_unit(amount) }
  }

  price else fail Doubt.no_price
}

fn price_with(amount: Amount, mentions: [prices.Mention]) -> Price? {
  for mention in mentions {
    if mention is :price(price) and price.amount == amount { return price }
  }

  none
}

// Wording can't always tell what a price is for, or what it covers, so the whole text has a say.
fn Findings.judge(self, price: Price) -> Quoted {
  match (price.unit, largest_rival(@mentions, price)) {
    (:total, some(rival)) => :suspect(price, :total_and_larger_amount(rival))
    (:total, none) if price.amount < large_amount and @names_a_rate =>
      :suspect(price, :no_unit(price.amount))
    (:total, none) => :clear(price)
    (_, some(rival)) => :suspect(price, :rate_and_large_amount(rival))
    (_, none) => if @may_include_waste { :suspect(price, :rate_and_waste) } else { :clear(price) }
  }
}

// A rival is another amount that may be the job's real price. One that can't be read may be of any
// size, so it counts as the largest.
fn largest_rival(mentions: [prices.Mention], price: Price) -> OtherAmount? {
  claim (result is none) == every mention in mentions {
    if mention is :other(other) { other.value is some(value) and not is_rival(value, price) }
  }

  var largest: OtherAmount? = none
  for mention in mentions {
    :other(other) = mention else continue
    value = other.value else return other
    if is_rival(value, price) and value >= (largest?.value else value) { largest = other }
  }

  largest
}

fn is_rival(value: Dollars, price: Price) -> Bool {
  if price.unit == :total { price.amount < value < insured_amount } else { value >= large_amount }
}

// One rate may be given both ways, as in "$4.50 per sq ft ($450 per square)".
fn is_same_price(a: Price, b: Price) -> Bool {
  match (a.unit, b.unit) {
    (:per_square_foot, :per_square) => a.amount.units.checked_mul(100) == b.amount.units
    (:per_square, :per_square_foot) => b.amount.units.checked_mul(100) == a.amount.units
    else => a == b
  }
}

fn Findings.agreed_period(self, sent_on: time.Date) -> DatedPeriod {
  claim succeeds == has_clear_period(self, sent_on)

  valid_days = agreed_days(@periods)
  valid_from = earliest_date(@quote_dates, sent_on)
  for start in @period_starts {
    if not (start is some(date) and valid_from <= date) { fail Doubt.unclear_validity }
  }

  for stated in @quote_dates {
    if stated is :ends(end) and time.days_between(valid_from, end) < valid_days {
      fail Doubt.ends_sooner(end)
    }
  }

  DatedPeriod { start: valid_from, days: valid_days }
}

fn agreed_days(periods: [validity.Period]) -> Size {
  claim succeeds
    == (periods.first() is some(:days(days)) and periods.all(found => found == :days(days)))
  claim if succeeds { periods.first() == :days(result) }

  first = periods.first() else fail Doubt.no_validity
  :days(days) = first else fail Doubt.unclear_validity
  for period in periods {
    :days(found) = period else fail Doubt.unclear_validity
    if found != days { fail Doubt.two_periods(days, found) }
  }

  days
}

fn earliest_date(quote_dates: [dates.QuoteDate], sent_on: time.Date) -> time.Date {
  claim fails == quote_dates.has(:unclear)
  claim if succeeds { result == sent_on or quote_dates.has(:issued(result)) }
  claim if succeeds {
    result <= sent_on and every stated in quote_dates {
      if stated is :issued(date) { result <= date }
    }
  }

  var earliest = sent_on
  for stated in quote_dates {
    if stated is :unclear { fail Doubt.unclear_date }
    if stated is :issued(date) and date < earliest { earliest = date }
  }

  earliest
}

fn written_amount(mention: prices.Mention) -> Text? {
  if mention is :other(other) { other.written } else { none }
}
