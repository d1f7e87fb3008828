# Notes

## Open questions
None.

## Rules that must always hold
1. A steeper roof never gets a smaller waste percentage, whatever `--waste` says.
2. The percentage on the report's first line is the one that raised every rate that gets waste. A
   total, a flat part and a rate `including waste` cost the same whatever `--waste` says.
3. A cost per square is the exact cost, rounded once to whole cents, with a half going up. A price
   of several parts is added up before it's rounded.
4. The ranking runs from the lowest cost to the highest, and a tie goes to the quote sent earlier.
5. A quote is never ranked after its last day. That's the day that I gave, or else the one that
   follows from the wordings that README.md gives for a period. Unless I've set it aside, a quote
   whose clear period has ended is listed as expired, whatever its price says, and every other quote
   with a clear price and period is ranked.
6. No quote is ranked on a guess. If its price, its unit or its validity is missing or unclear, I'm
   told so. Unless I gave the price myself, none of these is ever ranked:
   - a rate whose quote names another amount of $1,000 or more, or may already include waste
   - a total whose quote names a larger amount under $1,000,000
   - a total under $1,000 whose quote says "per square" or "per square foot"
   - a price with no currency, whose label or column's heading says it may be an area or a count
7. No message that I saved goes missing from the report, unless I've deleted or hidden it. Every
   entry is in exactly one section, whatever my readings say.
8. A reading changes only the entries that it names, and is never silently ignored.

## Other rules
These are the ones that neither SPEC.md nor README.md gives.

### The command line
- The area may have two decimal places, and the pitch three. If `--area`, `--pitch` or `--date` is
  repeated, the last counts.
- A band's name is in lower case, with no spaces around it, and a percentage may have leading zeros.
  A band that's named twice is refused even if the percentages agree.
- Only one fault is reported, and those in the options come before any file is read. A second
  `--readings` is first, even if it names the same file. Next is the first `--waste` that breaks the
  form, or else the lowest band that's named twice, or else the lowest two that break rule 1.
- If `--waste` is given and there isn't exactly one MAIL, as with `--waste medium 12`, the error
  also says how to write `--waste`.

### Messages and files
- A sender's later quote doesn't replace an earlier one, since it may be another option. A message
  that's saved twice is listed twice.
- A mail server's own record in a mailbox has an X-IMAP field and says "FOLDER INTERNAL DATA".
- A message that runs on into another is damaged, and the two get one entry. With no separator line
  between them, that's only noticed after a last part, or if the second has a field such as
  Message-ID.
- A sent time with no known zone is taken as UTC.
- All that's in a `<blockquote>` is earlier mail. HTML may be hidden or struck out by its own style
  or by a rule for its class.
- A forwarded file is listed under the name of whoever forwarded it.
- A cover note with no price isn't listed if one of its attachments is, even if it gives a period
  that has ended. One that names a price, even an unclear one, is a quote, and can expire.
- Embedded pictures are never listed. Those have a Content-ID, and are shown in the text or aren't
  marked as attachments.
- A CSV file isn't read if two of its cells may be one amount, as in `$450,120` with no quotes.

### Prices
- A price may have four decimal places.
- A price with no unit is only accepted as a repeat of one that has a unit. If a rate is given both
  per square and per square foot, it may repeat either, and that one is shown.
- "Square foot total" has no unit even beside a "Unit" field, but does if "per sq ft" follows the
  amount. The dot in "sq. ft. Total" isn't taken for the end of a sentence. "Per S.F. total" has no
  unit either.
- Two numbers that may be unrelated, as in "400 - $450", are a range if the first is the smaller and
  at least half of the second.
- "Extra", "is additional" or "are additional" at the end of a line doesn't make the next line's
  amount an extra, unless the words are "an extra".
- "Waste removal", "waste disposal" and "plus waste" may be hyphenated or wrapped across a line, but
  not across a blank one. "Wasted" isn't the word "waste".

### Other amounts
- Beside a price, an odd amount counts as the most that it may mean: $12.9k, $12 900 and $12.900 as
  $12,900, $2M as $2,000,000, and $11,40 as $1,140. So an extra of "$3.125 per sq ft" counts as
  $3,125. The dot in $1.250M is a decimal point.
- After an amount of $1,000 or more and a space, "K", "M", "MM", "mil" and "grand" don't multiply
  it, so "$11,400 M. Jones" is $11,400.
- A number with no dollar sign counts as another amount if it's called a total and is 1,000 or more.
  That includes "Total 10.800".
- Square feet only make an area of a number such as 2,400.00 if they come right after it on its
  line, or in the next cell. So "11,400.00 for 2,400 sq ft" is money.

### Areas and counts
- The label in which "area" or "bundles" counts runs back from its colon to the start of its cell or
  its sentence, or to another value. One that ends in a currency, as "Total (USD)" does, gives its
  number that currency. A price that may be a count stops any other price in its quote too.
- A column's heading may be in any row above in which no cell is just a number, and may end in a dot
  or a colon. A count's heading holds until one below it starts with a word such as "Amount" or
  "Price". A form's row of two cells, such as `Unit,sq ft` or `Area,2400 sq ft`, has no heading.
- An empty cell keeps its column, and an HTML cell that spans columns is in the first of them.
- In plain text, tabs or bars set a table's columns apart, and each one counts. Or else two spaces
  do, and a number is under the heading that's nearest. A line with one cell that isn't indented
  isn't a row, unless its number starts right under a heading.

### Periods and dates
- In a quote, 1/5/2027 is January 5.
- A date that may not be the quote's doesn't put its period in doubt: "Issued: 3/1/2019" below a
  license number is taken as the quote's, and a date with an unknown label is ignored.
- An end date's time of day is ignored, so the quote lasts through that day. "Accepted by" a month
  with no number, as in "Accepted by: Jan Smith", is a signature.
- The sentence of a period that's followed by "from" ends at a blank line, or at a full stop that
  isn't an abbreviation's or followed by a small letter. A line break only ends it between a word in
  lower case and a capital, and not before a date or after a word such as "our" or "with".
- In that sentence, a date with no year or with dots puts the period in doubt, unless a comma, a
  semicolon or "and" comes between "from" and it. Numbers such as 12/1 only count after "on" or
  "dated", since they may be a pitch.

### The report
- Costs tie if they round to the same cent. Quotes that were sent at the same instant stay in the
  order read, as do the other sections, except that costs that are too large come last under "Not
  compared".
- A quote that was sent after the comparison date is ranked, with a note.
- Of several reasons not to compare a quote, the one given is the first of these: its price can't be
  read, its period is in doubt, its cost is too large, another amount stops its rate or its total,
  its total may be a rate, its rate may include waste.
- A reason names both of two prices, or the largest of the amounts that stop a price, or the date of
  an early end. It gives a possible count, or an amount that can't be read, as it's written.
- A note shows the first five other amounts. One that's abbreviated or split is noted at its full
  value, as $2,500.00 for $2.5k. Any other is noted as it's written, even $2.500, with a dollar
  sign.
- A sender's or an attachment's name of more than 100 Unicode code points is shown as its first 100,
  and then `...`.

### Readings
- A line with only spaces is blank. Field names and the words of a Price or a Valid are spelled just
  as README.md has them, in the same case and with single spaces, so `1 day from` is faulty.
- Source and From are compared with the cells as they're printed, without the spaces around them. So
  a long name ends in `...`, and a control character is U+FFFD.
- An amount in my Price may be written as `$400`, `US$400`, `USD 400` or `400 dollars`. `$0` is
  faulty. `including waste` covers just the rate that it follows, and is faulty after `flat`.
- My Valid counts even if its day 0 is still to come.
- An attachment whose own encoding is damaged isn't a damaged message, so I can give it a Price. A
  message from `<>` has no sender, so I can only skip it, though it may be ranked as it's found.
- An attachment that can't be read keeps its reason even if my Price is too large to work out.
- Only one faulty reading is reported: the first that breaks the form, or else the first that
  doesn't fit the mail.
- A link to the readings file isn't read as mail either, and nor is the file if it's given as the
  mail. But a link that leads out of the folder is listed as denied, unless `--readings` names it.
