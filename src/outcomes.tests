// What comes of one message, for the tests that don't need to run the whole tool.
import time
import ./cost
import ./inbox { Inbox }
import ./ranking { NotCompared, Quote }
import ./samples { is_dotted_total }
import ./terms { DatedPeriod }

pub fn inbox_of(message: [u8]) -> Inbox {
  var inbox = Inbox {}
  inbox.add_message("a.eml", message)
  inbox
}

// The quotes that have a clear period.
pub fn clear_quotes(inbox: Inbox) -> List<Quote> {
  inbox.items.filter_map(item => {
    if item is :quote(quote) and quote.validity is :clear(_) { copy quote } else { none }
  })
}

// All the rest, as the report lists it.
pub fn rest_of(inbox: Inbox) -> List<NotCompared> {
  rest = inbox.items.filter(item => not (item is :quote(quote) and quote.validity is :clear(_)))
  ranking.compare(rest, cost.Roof { area: 2400, rise: 6 }, time.date(Moment.epoch())).not_compared
}

pub fn period_of(quote: Quote) -> DatedPeriod {
  :clear(period) = quote.validity else panic("its period is clear")
  period
}

// A line for each quote and each of its notes, and then one for each thing that wasn't read.
pub fn summary(message: Str) -> List<Text> {
  inbox = inbox_of(message)
  var lines = List<Text>()
  for quote in clear_quotes(inbox) {
    lines.push(match quote.price {
      :clear(price) => "{quote.source}: {quote.sender}, {price}, {period_of(quote).days} days"
      :suspect(_, doubt) | :unclear(doubt) => "{quote.source}: {doubt}"
      :by_hand(_) => panic("only a reading gives that")
    })

    lines.extend(quote.notes)
  }

  lines + rest_of(inbox).map(row => "{row.source}: {row.reason}")
}

// The price that the message's one quote would be ranked at, if any.
pub fn ranked_price(message: Str) -> Text? {
  :clear(price) = try clear_quotes(inbox_of(message)).first()?.price else return none
  "{price}"
}

// The day on which the period of the message's one quote starts, or the reason that there's none.
pub fn start_of(message: Str) -> Text {
  inbox = inbox_of(message)
  match (clear_quotes(inbox), rest_of(inbox)) {
    ([quote], []) => "{period_of(quote).start}"
    ([], [row]) => row.reason
    else => panic("the message has one quote")
  }
}

// What's said of a printed price that nothing else stops, in a quote that's valid for 30 days.
pub fn read_back(price: cost.Price) -> Text {
  if not is_dotted_total(price) { return "Acme, {price}, 30 days" }
  "the price at {cost.format_amount(price.amount)} isn't one plain amount of dollars"
}
