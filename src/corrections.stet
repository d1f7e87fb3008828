// Applies the estimator's readings to the entries that they name.
import unicode
import ./ranking { Item }
import ./readings { Action, Fault, Name, Reading }

pub data SetAside { sender: Text, source: Text, why: Text }

// Both lists are in the order that the mail was read.
pub data Corrected { items: List<Item>, set_aside: List<SetAside> }

// Fails at the first reading that doesn't fit the items.
pub fn apply(take items: List<Item>, given: [Reading]) -> Corrected {
  if given.is_empty() { return Corrected { items, set_aside: [] } }

  actions = actions_for(items, given)
  var kept = List<Item>(), set_aside = List<SetAside>()
  for item in items {
    match actions.get(name_of(item)) {
      none => kept.push(item)
      some(:skip(why)) =>
        set_aside.push(SetAside { sender: item.sender(), source: item.source(), why })
    }
  }

  Corrected { items: kept, set_aside }
}

fn actions_for(items: [Item], given: [Reading]) -> Map<Name, Action> {
  entries = items.group_by(name_of)
  var actions = Map<Name, Action>()
  for reading in given {
    line = reading.line
    if not entries.has(reading.name) { fail Fault { line, problem: :no_entry(reading.name) } }
    if actions.has(reading.name) { fail Fault { line, problem: :named_before } }
    actions[reading.name] = reading.action
  }

  actions
}

fn name_of(item: Item) -> Name {
  Name { source: cell(item.source()), sender: cell(item.sender()) }
}

// The estimator copies a name from the report, whose tables replace what isn't safe to print.
fn cell(text: Str) -> Text { unicode.trim(unicode.format_table([[text]], [])) }
