# Reviews

## 2027-01-07, after `--waste`

**Tried,** on the built program: about 300 wordings of prices, periods and dates, in text, CSV and
HTML; replies, forwards, attached messages and encodings; files cut short, links, pipes and the same
message twice; ties across time zones; and odd values for `--waste` and in readings. 3,000 random
costs, with random `--waste`, readings and pitches at the bands' edges, matched exact fractions.
100,000 messages took 1.5 s, and no huge text, sheet or page was slow. Nothing panicked, and I found
no bug in `--waste`, the readings, the arithmetic or the order. All the bugs are in reading a quote.

Each input is a message sent on 2027-01-04, run with `--area 2400 --pitch 6 --date 2027-01-07`. It
also says "Valid for 30 days." unless it shows a period. ` / ` marks a line break. **Each bug gave
exit code 0, and no note.**

### Bugs, worst first
1. **A count or an area is ranked as the price.** An attached CSV file, `Item,Sq ft,Rate /
   House,2000,4.75 / Garage,400,4.75 / Total,2400,`, shouldn't be compared (rule 5), since 2400 is
   under "Sq ft". It's ranked at $100.00, as `$2,400.00 in total`. `Item,Squares,Price /
   Tear-off,24,1440 / Shingles,24,9960 / Total,24,` is ranked at $1.00. In a message's text, `Roof
   area total: 2400 / Price: 11,400 installed` is ranked at $100.00, and `Bundles per square: 3 / Our
   price is 11,400.` at $3.45.
2. **Two equal parts are ranked at half of the job's cost.** `Materials: $210 per square / Labor:
   $210 per square` costs $483.00, and should be ranked at that or not compared, as it isn't if labor
   is $215. It's ranked at $241.50. `Materials total: $5,700 / Labor total: $5,700` costs $475.00,
   and is ranked at $237.50.
3. **A quote is ranked after the end that it states.** `Total: $9,500. Valid for 30 days, expiring
   January 5, 2027.` shouldn't be ranked (SPEC.md, and NOTES.md on an end date that comes before the
   days run out). It's ranked at $395.83, with a last day of 2027-02-03. So is that total with `Valid
   for 30 days.` and then `Expires at 5pm on 01/05/2027.` or `Must be accepted by January 5, 2027.`,
   or with `Valid for 30 days from our visit on December 1, 2026.`
4. **A quote's date is missed if its number isn't plain digits.** `Quote #Q1042 dated 12/01/2026 /
   Total: $9,500` expired on 2026-12-31, by the label that NOTES.md gives, and is listed so with
   `#1042`. It's ranked, with a last day of 2027-02-03. So it is with `#2026-114`, or with a comma
   after `#1042`.
5. **A reply brings an expired quote back to life.** `Sorry, that price has lapsed. /  / ---- On Sun,
   01 Nov 2026 09:00:00 -0600 Acme <a@acme.example> wrote ---- /  / Total: $9,500. Valid for 30
   days.` has no price of its own, since earlier mail isn't read (NOTES.md). It's ranked at $395.83,
   with a last day of 2027-02-03.
6. **Something else's period is taken for the quote's.** `Total: $9,500. This price is guaranteed for
   2 days. Financing offer valid for 30 days.` ended on 2027-01-06, and is ranked until 2027-02-03.
   `Total: $9,500. Our workmanship is good for 365 days.` gives no validity, so it shouldn't be
   compared (rule 5). It's ranked until 2028-01-04.
7. **A CSV amount with no dollar sign is cut at its comma.** `Item,Total,Notes / Reroof,11,400`
   shouldn't be read, since two of its cells may be one amount (NOTES.md), and it isn't with
   `$11,400`. It's ranked at $0.46, as `$11.00 in total`.
8. **A quote under a memo's heading is dropped, and a side rate wins.** `Hi Bob, decking is $3.50 per
   sq ft if needed. Valid for 30 days. /  / From: Acme Roofing / To: Bob / Date: January 4, 2027 /
   Subject: Reroof /  / Total: $11,400` shouldn't be compared (rule 7), since the memo is the
   sender's own, of that day. It's ranked at $402.50.
9. **The next line turns a square into a square foot.** `Our price is $400 per square / Ft. Worth
   Roofing` costs $460.00. It's ranked at $46,000.00, as `$400.00 per sq ft`. A next line of `Foot
   traffic is to be limited` does the same.
10. **A bound, or another country's dollars, is ranked as a plain price.** NOTES.md says that neither
    is compared. `No less than $400 per square`, `$400 per square or higher` and `$400 per square
    minimum` are ranked at $460.00. `Total: $10,800 / All prices in CAD.` is ranked at $450.00.

### For the owner to decide
README.md or NOTES.md allows each of these, but each could cost you a job or pick the wrong roofer.
- **Should an attached file in which no price is found be listed?** With `Total: $11,400` in one
  file, and a cheaper option in another, `Item,Squares,Rate / Tear-off,24,60 / 3-tab
  shingles,24,300`, the second is nowhere in the report, and the exit code is 0.
- **Should a price be ranked beside a part that's nearly as large?** `Labor total:
  $6,000 / Materials: $5,400` is ranked at $250.00, and costs $475.00. `Labor $200 per square plus
  $220 per square for materials` is ranked at $230.00, and costs $483.00. Each gets only a note.
- **Should a cover note's lone rate be ranked beside a file that can't be read?** `Quote attached.
  Rotten decking is $3.50 per sq ft.` with a PDF is ranked at $402.50. The PDF is listed.
- **Should a number with no dollar sign and no cents stop a rate?** `Our price is 11,400. Rotten
  decking is $3.50 per sq ft.` is ranked at $402.50, with no note. So is that rate beside
  `Reroof,11400`. Beside `$10-12k`, the note says `$10`.
- **Should the subject be read?** That rate is also ranked under `Subject: Reroof total $11,400`.
- **Should another paper's date expire a quote?** A quote dated 1/4/2027 is listed as expired in 2024
  if an attached sheet of terms says `Date: 3/1/2024`. A license's `Issued: 3/1/2019` does the like.
  The exit code is 0.
- **Should a file that ends with no line break get a note?** A mailbox that's cut at `Total: $11` is
  ranked at $0.46. A single message that's cut short is read so too, which README.md doesn't say.
- **Should other words for waste stop a rate?** `$450 per square including 15% overage` is raised
  again, to $517.50. A cover note's `waste included` doesn't stop an attached message's rate either.
- **Should the report say what it left out?** A total in a `<blockquote>` that only indents it is
  dropped, and a side rate is ranked. A message with `X-Status: D` is left out with no word.
- The question on `--waste medium=22` is still open, at the top of NOTES.md. Refusing it fits
  SPEC.md.
