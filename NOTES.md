# Notes

## Open questions
None.

## Rules that must always hold
1. A steeper roof never gets a smaller waste percentage, whatever `--waste` says.
2. The percentage on the report's first line is the one that raised every rate that gets waste. A
   total, a flat part and a rate `including waste` cost the same whatever `--waste` says.
3. A cost per square is the exact cost, rounded once to whole cents, with a half going up. A
   price of several parts is added up before it's rounded.
4. The ranking runs from the lowest cost to the highest, and a tie goes to the quote sent earlier.
5. A quote is never ranked after its last day. That's the day that I gave, or else the one that
   follows from the wordings that README.md gives for a period. Unless I've set it aside, a quote
   whose clear period has ended is listed as expired, whatever its price says, and every other quote
   with a clear price and period is ranked.
6. No quote is ranked on a guess. If its price, its unit or its validity is missing or unclear, I'm
   told so. Unless I gave the price myself, none of these is ever ranked:
   - a rate whose quote names another amount of $1,000 or more, or may already include waste
   - a total whose quote names a larger amount under $1,000,000
   - a total under $1,000 whose quote says "per square" or "per square foot"
   - a price with no currency, whose label or column's heading says it may be an area or a count
7. No message that I saved goes missing from the report, unless I've deleted or hidden it. Every
   entry is in exactly one section, whatever my readings say.
8. A reading changes only the entries that it names, and is never silently ignored.

## Other rules
- The cost per square after waste is what the job costs, divided by the squares of finished roof. A
  price per square or per square foot is paid on the waste too, so it goes up by the waste
  percentage, unless my reading says `including waste`. A total covers its own waste.
- Rule 1 is checked once all my `--waste` percentages are in place, and two bands may be equal.
- A band's name is in lower case, with no spaces around it. A percentage may have leading zeros, but
  no sign. A band that's named twice is refused even if the percentages agree.
- Only one fault in `--waste` is reported, before any file is read: the first value that breaks the
  form, or else the lowest band that's named twice, or else the lowest two that break rule 1.
- If `--waste` is given and there isn't exactly one MAIL, as with `--waste medium 12`, the error
  also says how to write `--waste`.
- Day 0 of a validity period is the date that the message was sent, on the sender's calendar, or the
  quote's own date if that's earlier. A quote sent on January 1 and valid for 30 days is still
  ranked on January 31. My own Valid replaces all of that, even if its day 0 is still to come.
- A quote's own date has a label beside or above it, such as "Date" or "Quote #12 dated", or has a
  line to itself, as in a letter. A date that may not be the quote's doesn't put its period in
  doubt: "Issued: 3/1/2019" below a license number is taken as the quote's, and a date with an
  unknown label is ignored.
- Only text, CSV and HTML are compared. PDF, Word and Excel files are listed for the estimator.
- A quote that gives both a rate and a total isn't compared, since either one may be for an extra.
  The reason names both.
- A sender's later quote doesn't replace an earlier one. It may be another option, so both are
  ranked.
- Folders are read with their subfolders. Names that start with a dot are skipped, and so are a
  mailbox's messages that are marked as deleted. That mark is trusted, though a sender could write
  it, and the report doesn't count them. A message that's saved twice is listed twice.
- A mailbox that doesn't end with a line break is read as it stands, as a typed file is.
- A mail server's own record in a mailbox is skipped. It has an X-IMAP field and says "FOLDER
  INTERNAL DATA".
- Each attached file that names a price is a quote. The message's text and its unpriced files count
  toward each of those, so they may give the validity, and mustn't contradict the price.
- An attached message has its own sender and date. It's read by itself, without the cover note,
  since someone else may have written it.
- Earlier mail that's quoted or forwarded in the text isn't read, and all that's in a `<blockquote>`
  counts as that. Nor is HTML that's hidden or struck out, by its own style or by a rule for its
  class.
- A priced file in a forward, whose subject starts with "Fwd:" or "FW:", is only compared if it
  gives its own date. It's listed under the name of whoever forwarded it.
- A cover note with no price isn't listed if one of its attachments is, even if it gives a period
  that has ended. One that names a price, even an unclear one, is a quote, and can expire. Embedded
  pictures are never listed. Those have a Content-ID, and are shown in the text or aren't marked as
  attachments. A photo that's pasted into the text is one, since it can't be told from a logo.
- A damaged message, or one with no sender or sent date, isn't compared. One that runs on into
  another message is damaged, and the two get one entry. With no separator line between them, that's
  only noticed after a last part, or if the second has a field such as Message-ID.
- A price with no unit is only accepted as a repeat of one that has a unit. If a rate is given both
  per square and per square foot, it may repeat either, and that one is shown.
- "Square foot total" has no unit even beside a "Unit" field, but does if "per sq ft" follows the
  amount. The dot in "sq. ft. Total" isn't taken for the end of a sentence. "Per S.F. total" has no
  unit either.
- The label in which "area" or "bundles" counts runs back from its colon to the start of its cell or
  its sentence, or to another value. One that ends in a currency, as "Total (USD)" does, gives its
  number that currency. A price that may be a count stops any other price in its quote too.
- A column's heading may be in any row above in which no cell is just a number, and may end in a dot
  or a colon. A count's heading holds until one below it starts with a word such as "Amount" or
  "Price". A form's row of two cells, such as `Unit,sq ft` or `Area,2400 sq ft`, has no heading. An
  HTML cell that spans columns is in the first of them.
- In plain text, tabs or bars set a table's columns apart, and each one counts. Or else two spaces
  do, and a number is under the heading that's nearest. A line with one cell that isn't indented
  isn't a row, unless its number starts right under a heading.
- A price isn't compared if it's a bound ("at least", "and up"), a credit, abbreviated ($1.2M) or in
  another country's dollars. Two numbers that may be unrelated, as in "400 - $450", are a range if
  the first is the smaller and at least half of the second.
- Deposits, line items and extras aren't added to a price. A note under the ranking shows the first
  five. An abbreviated or split amount is noted at its full value, as $2,500.00 for $2.5k. Any other
  is noted as it's written, even $2.500, with a dollar sign.
- A rate for an extra, as in "decking $3.125 per sq ft extra", counts as $3,125, like any other
  amount that's written so, and may stop the quote's price.
- "Is additional" or "are additional" at the end of a line is like "extra" there.
- A quote isn't compared if its validity is in business days, hours or months, is a range, is a
  spelled number that isn't known, or is only an end date. Nor is one with an end date that comes
  before its days run out, or a date of its own with no year or with dots, such as 11.01.2026.
- An end date's time of day is ignored, so the quote lasts through that day. "Accepted by" a month
  with no number, as in "Accepted by: Jan Smith", is a signature.
- The sentence of a period that's followed by "from" ends at a blank line, or at a full stop that
  isn't an abbreviation's or followed by a small letter. A line break only ends it between a word in
  lower case and a capital, and not before a date or after a word such as "our" or "with".
- In that sentence, a date with no year or with dots puts the period in doubt, unless a comma, a
  semicolon or "and" comes between "from" and it. Numbers such as 12/1 only count after "on" or
  "dated", since they may be a pitch.
- Of several reasons not to compare a quote, the one given is the first of these: its price can't be
  read, its period is in doubt, its cost is too large, another amount stops its rate or its total,
  its total may be a rate, its rate may include waste.
- "Waste removal", "waste disposal" and "plus waste" may be hyphenated or wrapped across a line, but
  not across a blank one. "Wasted" isn't the word "waste".
- Beside a price, an odd amount counts as the most that it may mean: $12.9k and $12 900 as $12,900,
  $2M as $2,000,000, and $11,40 as $1,140. The dot in $1.250M is a decimal point. One that can't be
  read, such as $1.234,50, stops a rate or a total, and the reason names it as it's written.
- After an amount of $1,000 or more and a space, "K", "M", "MM", "mil" and "grand" don't multiply
  it, so "$11,400 M. Jones" is $11,400.
- A number with no dollar sign counts as another amount if it's called a total and is 1,000 or more.
  That includes "Total 10.800".
- Square feet only make an area of a number such as 2,400.00 if they come right after it, or in the
  next cell. So "11,400.00 for 2,400 sq ft" is money.
- A CSV file isn't read if two of its cells may be one amount, as in `$450,120` with no quotes.
- In a quote, 1/5/2027 is January 5. A sent time with no known zone is taken as UTC.
- A quote sent after the comparison date is ranked, with a note.
- Costs tie if they round to the same cent. Quotes sent at the same instant stay in the order read.
- A name's 100 characters are counted as Unicode code points.
- A price may have four decimal places, the area two and the pitch three.
- A second `--readings` is refused before `--waste` is checked or any file is read, even if it names
  the same file. If `--area`, `--pitch` or `--date` is repeated, the last counts.
- The readings file is UTF-8. A line with only spaces is blank. Field names and the words of a Price
  or a Valid are spelled just as README.md has them, in the same case and with single spaces, so
  `1 day from` is faulty.
- A reading's Source and From are compared with the cells as they're printed, without the spaces
  around them. So a long name ends in `...`, and a control character is U+FFFD.
- An amount in my Price may be written as `$400`, `US$400`, `USD 400` or `400 dollars`. `$0` and
  `$10.800 flat` are faulty, since they wouldn't be clear in a quote. `including waste` covers just
  the rate that it follows, and is faulty after `flat`.
- An attachment whose own encoding is damaged isn't a damaged message, so I can give it a Price. A
  message from `<>` has no sender, so I can only skip it, though it may be ranked as it's found.
- An attachment that can't be read keeps its reason even if my Price is too large to work out.
- Only one faulty reading is reported: the first that breaks the form, or else the first that
  doesn't fit the mail.
- A link to the readings file isn't read as mail either, and nor is the file if it's given as the
  mail. But a link that leads out of the folder is listed as denied, unless `--readings` names it.
