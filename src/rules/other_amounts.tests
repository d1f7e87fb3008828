// Another amount in a quote stops its price, if that amount may be what the job really costs.
import server/scenarios { CommandResult, write_file }
import ../cost
import ../main { compare, save_quotes, with_tool }
import ../outcomes { ranked_price, read_back, summary }
import ../samples {
  AroundTheLimit, Thousands, attachment, december, is_dotted_total, letter, letter_with, live_quote,
}

data Extra { cents: AroundTheLimit, is_attached: Bool }

// Beside either kind of price

test "a price is compared exactly when none of its other amounts may be the real one" (
  price: cost.Price,
  extras: List<Extra>,
) {
  wording = each("Your investment:", "Crane", "plus", "Subtotal:", "We're insured for")
  scale = each(1, 1000)  // The amounts are around $1,000, or around $1,000,000.
  var note = "Valid for 30 days.", file = "We quote {price}.", largest: cost.Cents = 0
  for extra in extras {
    cents = extra.cents * scale
    edit text = if extra.is_attached { file } else { note }
    text.add("\n\n{wording} {cost.format_cents(cents)}.")
    if price.unit != :total or cents < 100_000_000 { largest = max(largest, cents) }
  }

  expected = if price.unit == :total
      and largest * 100 > price.amount.units
      and not is_dotted_total(price) {
    "it gives a total and also {cost.format_cents(largest)}"
  } else if price.unit != :total and largest >= 100_000 {
    "it gives a rate and also {cost.format_cents(largest)}"
  } else {
    read_back(price)
  }

  expect summary(letter_with(note, [attachment("q.txt", file)]))[0] == "a.eml > q.txt: {expected}"
}

// Beside a rate

test "a rate for an extra isn't ranked as the price of the roof" with scenarios {
  with_tool(() => {
    proposal = "We propose to furnish all labor and materials for the sum of $11,400.00. "
      + "Any rotted decking will be replaced at $3.50 per sq ft. This proposal is valid for 30 days."
    steep = "Your investment: $12,900. Steep charge of $35 per square is included."
    write_file("mail/acme.eml", letter("$400 per square. Valid for 30 days.", "Acme"))
    write_file("mail/peak.eml", letter(proposal, "Peak"))
    write_file("mail/ridge.eml", letter("{steep} Valid for 30 days.", "Ridge"))
    expected = """
      2,400 sq ft at 6/12 pitch, with 15% waste, on 2027-01-07

      Ranking, by cost per square after waste
      #  Per square  From  Quoted              Sent        Last day    Source
      1     $460.00  Acme  $400.00 per square  2027-01-04  2027-02-03  acme.eml

      Not compared: read these yourself
      From   Source     Why
      Peak   peak.eml   it gives a rate and also $11,400.00
      Ridge  ridge.eml  it gives a rate and also $12,900.00

      """
    expect compare() == CommandResult { exit_code: 1, stdout: expected }
  })
}

test "another amount stops a rate from $1,000 up, and a deposit stops no total" with scenarios {
  with_tool(() => {
    extras = "Permit $250\nDumpster $1,200\nVents $90\nBoots $40\nFlashing $300\nGutters $2,150.50"
    write_file(
      "mail/a.eml",
      letter("$1,100 per square. Permit $999.99. Valid for 30 days.", "Acme"),
    )
    write_file("mail/b.eml", letter("$400 per square. Dumpster $1,000. Valid for 30 days.", "Best"))
    write_file("mail/c.eml", letter("Total: $11,400. Deposit: $3,000. Valid for 30 days.", "Crown"))
    write_file("mail/d.eml", letter("$400 per square.\n{extras}\nValid for 30 days.", "Dale"))
    expected = """
      2,400 sq ft at 6/12 pitch, with 15% waste, on 2027-01-07

      Ranking, by cost per square after waste
      #  Per square  From   Quoted                Sent        Last day    Source
      1     $475.00  Crown  $11,400.00 in total   2027-01-04  2027-02-03  c.eml
      2   $1,265.00  Acme   $1,100.00 per square  2027-01-04  2027-02-03  a.eml

      Notes on the ranking
      1  other amounts in it aren't counted: $3,000
      2  other amounts in it aren't counted: $999.99

      Not compared: read these yourself
      From  Source  Why
      Best  b.eml   it gives a rate and also $1,000.00
      Dale  d.eml   it gives a rate and also $2,150.50

      """
    expect compare() == CommandResult { exit_code: 1, stdout: expected }
  })
}

test "an amount in the cover note stops an attached rate" {
  extras = attachment("extras.txt", "Decking is replaced at $3.50 per sq ft.")
  expect summary(letter_with("Reroof as discussed: $11,400. Valid for 30 days.", [extras]))
    == ["a.eml > extras.txt: it gives a rate and also $11,400.00"]
}

test "a rate that has another fault keeps that as its reason, and its place" with scenarios {
  with_tool(() => {
    also = each("Crane $1,500.", "Waste included.")
    write_file("mail/a.eml", letter("$900,000,000,000,000/sf. {also} Valid 30 days."))
    write_file("mail/b.eml", letter("$400/sq. {also}"))
    write_file("mail/c.eml", letter("$400/sq or $410/sq. {also} Valid 30 days."))
    write_file("mail/d.eml", letter("$400/sq. {also} Valid 30 days.\nExpires: 2027-01-05"))
    expect compare().stdout.lines()[6..] == [
      "Acme  b.eml   it doesn't say how many days it stays valid",
      "Acme  c.eml   it gives more than one price: $400.00 per square and $410.00 per square",
      "Acme  d.eml   it ends on 2027-01-05, before its days run out",
      "Acme  a.eml   its cost per square is too large to work out",
    ]
  })
}

// Beside a total

test "a part of the job isn't ranked as its total" with scenarios {
  with_tool(() => {
    save_quotes([
      "Roof: $11,400. Gutters total: $1,200",
      "Reroof: $11,400\nDeposit paid: $3,000\nTotal due: $8,400",
      "Total: $10,800\nInsured for $2,000,000.",
      "Total: $9,600\nMetal instead: $19,000\nSlate instead: $31,500.50\nInsured for $2,000,000.",
    ])
    shown = compare()
    expected = """
      2,400 sq ft at 6/12 pitch, with 15% waste, on 2027-01-07

      Ranking, by cost per square after waste
      #  Per square  From   Quoted               Sent        Last day    Source
      1     $450.00  Crown  $10,800.00 in total  2027-01-04  2027-02-03  c.eml

      Notes on the ranking
      1  other amounts in it aren't counted: $2,000,000

      Not compared: read these yourself
      From  Source  Why
      Acme  a.eml   it gives a total and also $11,400.00
      Best  b.eml   it gives a total and also $11,400.00
      Dale  d.eml   it gives a total and also $31,500.50

      """
    expect shown == CommandResult { exit_code: 1, stdout: expected }
  })
}

test "an amount stops a total from a cent above it to a cent below a million" with scenarios {
  with_tool(() => {
    save_quotes([
      "Reroof: $10,800\nTotal: $10,800",
      "Reroof: $10,800.01\nTotal: $10,800",
      "Total: $12,000\nBond: $999,999.99",
      "Total: $12,000\nBond: $1,000,000",
      "Total: $12,000\nPermit: $1.234,50",
    ])
    shown = compare()
    expected = """
      2,400 sq ft at 6/12 pitch, with 15% waste, on 2027-01-07

      Ranking, by cost per square after waste
      #  Per square  From  Quoted               Sent        Last day    Source
      1     $450.00  Acme  $10,800.00 in total  2027-01-04  2027-02-03  a.eml
      2     $500.00  Dale  $12,000.00 in total  2027-01-04  2027-02-03  d.eml

      Notes on the ranking
      1  other amounts in it aren't counted: $10,800
      2  other amounts in it aren't counted: $1,000,000

      Not compared: read these yourself
      From   Source  Why
      Best   b.eml   it gives a total and also $10,800.01
      Crown  c.eml   it gives a total and also $999,999.99
      Elm    e.eml   it gives a total and also $1.234,50

      """
    expect shown == CommandResult { exit_code: 1, stdout: expected }
  })
}

test "a cover note stops a total too, and a stopped total's period comes first" with scenarios {
  with_tool(() => {
    note = "Reroof as discussed: $11,400.\nValid for 30 days."
    gutters = "Roof: $11,400. Gutters total: $1,200"
    write_file("mail/a.eml", letter_with(note, [attachment("gutters.txt", "Total: $1,200")]))
    write_file("mail/b.eml", letter("{gutters}\nValid for 30 days.", "Best", december))
    write_file("mail/c.eml", letter(gutters, "Crown"))
    expected = """
      2,400 sq ft at 6/12 pitch, with 15% waste, on 2027-01-07

      There's no valid quote to rank.

      Expired
      From  Quoted   Sent        Last day    Source
      Best  unclear  2026-12-01  2026-12-31  b.eml

      Not compared: read these yourself
      From   Source               Why
      Acme   a.eml > gutters.txt  it gives a total and also $11,400.00
      Crown  c.eml                it doesn't say how many days it stays valid

      """
    expect compare() == CommandResult { exit_code: 1, stdout: expected }
  })
}

test "an initial after an amount doesn't lift it past a million, and so free a smaller total" {
  expect summary(letter("Roof: $11,400 M-F install. Gutters total: $1,200. Valid for 30 days."))
    == ["a.eml: it gives a total and also $11,400.00"]
}

test "an amount in thousands stops a smaller total, whichever word comes next" (
  thousands: Thousands,
) {
  letters = "ABCDEFGHIJKLMNOPQRSTUVWXYZ"
  at = each(0..letters.size)
  word = each(letters[at..at + 1], "MM", "mil", "Grand")
  amount = each("${thousands},400", "${thousands} 400", "{thousands}400.00")
  expect summary(letter("Roof: {amount} {word} Roofing. Gutters total: $900. Valid for 30 days."))
    == ["a.eml: it gives a total and also ${thousands},400.00"]
}

test "insurance in millions doesn't stop a total, however it's abbreviated" {
  amount = each("$2M", "$2 M", "$1.250 mil", "$2,000k", "$1,500 million")
  expect ranked_price(live_quote("Total: $9,000. Insured for {amount}.")) == "$9,000.00 in total"
}
