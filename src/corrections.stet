// Applies the estimator's readings to the entries that they name.
import unicode
import ./ranking { Item, Quote }
import ./readings { Action, Fault, Name, OwnTerms, Problem, Reading }

pub data SetAside { sender: Text, source: Text, why: Text }

// Both lists are in the order that the mail was read.
pub data Corrected { items: List<Item>, set_aside: List<SetAside> }

// Fails at the first reading that doesn't fit the items.
pub fn apply(take items: List<Item>, given: [Reading]) -> Corrected {
  if given.is_empty() { return Corrected { items, set_aside: [] } }

  actions = actions_for(items, given)
  var kept = List<Item>(), set_aside = List<SetAside>()
  for item in items {
    match actions.get(name_of(item)) {
      none => kept.push(item)
      some(:skip(why)) =>
        set_aside.push(SetAside { sender: item.sender(), source: item.source(), why })
      some(:settle(own)) => {
        :quote(quote) = item else panic("terms are only accepted for a quote")
        kept.push(:quote(with_terms(quote, own)))
      }
    }
  }

  Corrected { items: kept, set_aside }
}

fn actions_for(items: [Item], given: [Reading]) -> Map<Name, Action> {
  entries = items.group_by(name_of)
  var actions = Map<Name, Action>()
  for reading in given {
    line = reading.line
    named = entries.get(reading.name) else fail Fault { line, problem: :no_entry(reading.name) }
    if actions.has(reading.name) { fail Fault { line, problem: :named_before } }
    if reading.action is :settle(_) and bar_to_terms(named) is some(problem) {
      fail Fault { line, problem }
    }

    actions[reading.name] = reading.action
  }

  actions
}

// Returns why the entries that a reading names can't be given terms, or none if they can.
fn bar_to_terms(named: [Item]) -> Problem? {
  match named {
    [:quote(quote)] if quote.sender.is_empty() => :not_a_quote("it has no sender")
    [:quote(_)] => none
    [:unread(unread)] => :not_a_quote(unread.reason)
    else => :several_entries
  }
}

fn with_terms(take quote: Quote, own: OwnTerms) -> Quote {
  if own.price is some(price) {
    quote.price = :by_hand(price)
    quote.notes.clear()  // They're all about the price that was found.
  }

  if own.period is some(period) { quote.validity = :clear(period.start, period.days) }
  quote.notes.push("read by hand")
  quote
}

fn name_of(item: Item) -> Name {
  Name { source: cell(item.source()), sender: cell(item.sender()) }
}

// The estimator copies a name from the report, whose tables replace what isn't safe to print.
fn cell(text: Str) -> Text { unicode.trim(unicode.format_table([[text]], [])) }
