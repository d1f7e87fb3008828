// Applies the estimator's readings to the entries that they name.
import unicode
import ./ranking { Item, Quote }
import ./readings { Action, Fault, GivenTerms, Name, Problem, Reading }

pub data SetAside { sender: Text, source: Text, why: Text }

// Both lists are in the order that the mail was read.
pub data Corrected { items: List<Item>, set_aside: List<SetAside> }

spec fn action_for(item: Item, given: [Reading]) -> Action? {
  given.first_where(reading => reading.name == name_of(item))?.action
}

spec fn kept_item(item: Item, action: Action?) -> Item? {
  match (item, action) {
    (_, some(:skip(_))) => none
    (:quote(quote), some(:settle(terms))) => :quote(with_terms(quote, terms))
    else => item
  }
}

spec fn set_aside_entry(item: Item, action: Action?) -> SetAside? {
  some(:skip(why)) = action else return none
  SetAside { sender: item.sender(), source: item.source(), why }
}

// Whether the reading names something, and if it gives terms, that's one quote with a sender.
spec fn fits(reading: Reading, items: [Item]) -> Bool {
  named = items.filter(item => name_of(item) == reading.name)
  match reading.action {
    :skip(_) => named.size > 0
    :settle(_) => named.size == 1 and named[0] is :quote(quote) and not quote.sender.is_empty()
  }
}

spec fn are_sound(given: [Reading], items: [Item]) -> Bool {
  every at, reading in given {
    fits(reading, items) and every before in 0..at { given[before].name != reading.name }
  }
}

// Fails at the first reading that doesn't fit the items.
pub fn apply(take items: List<Item>, given: [Reading]) -> Corrected {
  spec found = old items
  claim succeeds == are_sound(given, found)

  // Each item is changed by the reading that names it, and by no other.
  claim if succeeds {
    result.items == found.filter_map(item => kept_item(item, action_for(item, given)))
      and result.set_aside
        == found.filter_map(item => set_aside_entry(item, action_for(item, given)))
  }

  // No reading is ignored, and no item is lost or doubled.
  claim if succeeds {
    every reading in given {
      any item in found {
        name_of(item) == reading.name and action_for(item, given) == reading.action
      }
    }
  }

  claim if succeeds { result.items.size + result.set_aside.size == found.size }

  if given.is_empty() { return Corrected { items, set_aside: [] } }

  actions = actions_for(items, given)
  var kept = List<Item>(), set_aside = List<SetAside>()
  for item in items {
    match actions.get(name_of(item)) {
      none => kept.push(item)
      some(:skip(why)) =>
        set_aside.push(SetAside { sender: item.sender(), source: item.source(), why })
      some(:settle(terms)) => {
        :quote(quote) = item else panic("terms are only accepted for a quote")
        kept.push(:quote(with_terms(quote, terms)))
      }
    }
  }

  Corrected { items: kept, set_aside }
}

fn actions_for(items: [Item], given: [Reading]) -> Map<Name, Action> {
  claim succeeds == are_sound(given, items)
  claim if succeeds {
    every item in items { result.get(name_of(item)) == action_for(item, given) }
  }

  entries = items.group_by(name_of)
  var actions = Map<Name, Action>()
  for at, reading in given {
    invariant are_sound(given[..at], items)
    invariant every name: Name {
      actions.get(name) == given[..at].first_where(done => done.name == name)?.action
    }

    line = reading.line
    named = entries.get(reading.name) else fail Fault { line, problem: :no_entry(reading.name) }
    if actions.has(reading.name) { fail Fault { line, problem: :named_before } }
    if reading.action is :settle(_) and bar_to_terms(named) is some(problem) {
      fail Fault { line, problem }
    }

    actions[reading.name] = reading.action
  }

  actions
}

// Returns why the entries that a reading names can't be given terms, or none if they can.
fn bar_to_terms(named: [Item]) -> Problem? {
  match named {
    [:quote(quote)] if quote.sender.is_empty() => :not_a_quote("it has no sender")
    [:quote(_)] => none
    [:non_quote(row)] => :not_a_quote(row.reason)
    else => :several_entries
  }
}

fn with_terms(take quote: Quote, terms: GivenTerms) -> Quote {
  // Each term is the estimator's if it was given, and otherwise stays as it was found.
  claim result.price == if terms.price is some(price) { :by_hand(price) } else { old quote.price }
  claim result.validity
    == if terms.period is some(period) { :clear(period) } else { old quote.validity }

  claim result
    == Quote { ..old quote, price: result.price, validity: result.validity, notes: result.notes }

  if terms.price is some(price) {
    quote.price = :by_hand(price)
    quote.notes.clear()  // They're all about the price that was found.
  }

  if terms.period is some(period) { quote.validity = :clear(period) }
  quote.notes.push("read by hand")
  quote
}

fn name_of(item: Item) -> Name {
  Name { source: cell(item.source()), sender: cell(item.sender()) }
}

// The estimator copies a name from the report, whose tables replace what isn't safe to print.
fn cell(text: Str) -> Text { unicode.trim(unicode.format_table([[text]], [])) }
