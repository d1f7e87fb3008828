# Reviews

## 2027-01-07, after `--waste`

**Tried,** on the built program: about 300 wordings of prices, periods and dates, in text, CSV and
HTML; replies, forwards, attached messages and encodings; files cut short, links, pipes and the same
message twice; ties across time zones; and odd values for `--waste` and in readings. 3,000 random
costs, with random `--waste`, readings and pitches at the bands' edges, matched exact fractions.
100,000 messages took 1.5 s, and no huge text, sheet or page was slow. Nothing panicked, and I found
no bug in `--waste`, the readings, the arithmetic or the order. All the bugs are in reading a quote.

Each input is a message sent on 2027-01-04, run with `--area 2400 --pitch 6 --date 2027-01-07`. It
also says "Valid for 30 days." unless it shows a period. ` / ` marks a line break. **Each bug gave
exit code 0, and no note.**

### Bugs, worst first
1. **A count or an area is ranked as the price.** An attached CSV file, `Item,Sq ft,Rate /
   House,2000,4.75 / Garage,400,4.75 / Total,2400,`, shouldn't be compared (rule 5), since 2400 is
   under "Sq ft". It's ranked at $100.00, as `$2,400.00 in total`. `Item,Squares,Price /
   Tear-off,24,1440 / Shingles,24,9960 / Total,24,` is ranked at $1.00. In a message's text, `Roof
   area total: 2400 / Price: 11,400 installed` is ranked at $100.00, and `Bundles per square: 3 / Our
   price is 11,400.` at $3.45.
2. **Two equal parts are ranked at half of the job's cost.** `Materials: $210 per square / Labor:
   $210 per square` costs $483.00, and should be ranked at that or not compared, as it isn't if labor
   is $215. It's ranked at $241.50. `Materials total: $5,700 / Labor total: $5,700` costs $475.00,
   and is ranked at $237.50.
3. **A quote is ranked after the end that it states.** `Total: $9,500. Valid for 30 days, expiring
   January 5, 2027.` shouldn't be ranked (SPEC.md, and NOTES.md on an end date that comes before the
   days run out). It's ranked at $395.83, with a last day of 2027-02-03. So is that total with `Valid
   for 30 days.` and then `Expires at 5pm on 01/05/2027.` or `Must be accepted by January 5, 2027.`,
   or with `Valid for 30 days from our visit on December 1, 2026.`
4. **A quote's date is missed if its number isn't plain digits.** `Quote #Q1042 dated 12/01/2026 /
   Total: $9,500` expired on 2026-12-31, by the label that NOTES.md gives, and is listed so with
   `#1042`. It's ranked, with a last day of 2027-02-03. So it is with `#2026-114`, or with a comma
   after `#1042`.
5. **A reply brings an expired quote back to life.** `Sorry, that price has lapsed. /  / ---- On Sun,
   01 Nov 2026 09:00:00 -0600 Acme <a@acme.example> wrote ---- /  / Total: $9,500. Valid for 30
   days.` has no price of its own, since earlier mail isn't read (NOTES.md). It's ranked at $395.83,
   with a last day of 2027-02-03.
6. **Something else's period is taken for the quote's.** `Total: $9,500. This price is guaranteed for
   2 days. Financing offer valid for 30 days.` ended on 2027-01-06, and is ranked until 2027-02-03.
   `Total: $9,500. Our workmanship is good for 365 days.` gives no validity, so it shouldn't be
   compared (rule 5). It's ranked until 2028-01-04.
7. **A CSV amount with no dollar sign is cut at its comma.** `Item,Total,Notes / Reroof,11,400`
   shouldn't be read, since two of its cells may be one amount (NOTES.md), and it isn't with
   `$11,400`. It's ranked at $0.46, as `$11.00 in total`.
8. **A quote under a memo's heading is dropped, and a side rate wins.** `Hi Bob, decking is $3.50 per
   sq ft if needed. Valid for 30 days. /  / From: Acme Roofing / To: Bob / Date: January 4, 2027 /
   Subject: Reroof /  / Total: $11,400` shouldn't be compared (rule 7), since the memo is the
   sender's own, of that day. It's ranked at $402.50.
9. **The next line turns a square into a square foot.** `Our price is $400 per square / Ft. Worth
   Roofing` costs $460.00. It's ranked at $46,000.00, as `$400.00 per sq ft`. A next line of `Foot
   traffic is to be limited` does the same.
10. **A bound, or another country's dollars, is ranked as a plain price.** NOTES.md says that neither
    is compared. `No less than $400 per square`, `$400 per square or higher` and `$400 per square
    minimum` are ranked at $460.00. `Total: $10,800 / All prices in CAD.` is ranked at $450.00.

### For the owner to decide
README.md or NOTES.md allows each of these, but each could cost you a job or pick the wrong roofer.
- **Should an attached file in which no price is found be listed?** With `Total: $11,400` in one
  file, and a cheaper option in another, `Item,Squares,Rate / Tear-off,24,60 / 3-tab
  shingles,24,300`, the second is nowhere in the report, and the exit code is 0.
- **Should a price be ranked beside a part that's nearly as large?** `Labor total:
  $6,000 / Materials: $5,400` is ranked at $250.00, and costs $475.00. `Labor $200 per square plus
  $220 per square for materials` is ranked at $230.00, and costs $483.00. Each gets only a note.
- **Should a cover note's lone rate be ranked beside a file that can't be read?** `Quote attached.
  Rotten decking is $3.50 per sq ft.` with a PDF is ranked at $402.50. The PDF is listed.
- **Should a number with no dollar sign and no cents stop a rate?** `Our price is 11,400. Rotten
  decking is $3.50 per sq ft.` is ranked at $402.50, with no note. So is that rate beside
  `Reroof,11400`. Beside `$10-12k`, the note says `$10`.
- **Should the subject be read?** That rate is also ranked under `Subject: Reroof total $11,400`.
- **Should another paper's date expire a quote?** A quote dated 1/4/2027 is listed as expired in 2024
  if an attached sheet of terms says `Date: 3/1/2024`. A license's `Issued: 3/1/2019` does the like.
  The exit code is 0.
- **Should a file that ends with no line break get a note?** A mailbox that's cut at `Total: $11` is
  ranked at $0.46. A single message that's cut short is read so too, which README.md doesn't say.
- **Should other words for waste stop a rate?** `$450 per square including 15% overage` is raised
  again, to $517.50. A cover note's `waste included` doesn't stop an attached message's rate either.
- **Should the report say what it left out?** A total in a `<blockquote>` that only indents it is
  dropped, and a side rate is ranked. A message with `X-Status: D` is left out with no word.
- The question on `--waste medium=22` is still open, at the top of NOTES.md. Refusing it fits
  SPEC.md.

## 2027-01-07, a second look

**Tried,** on the built program, where the review above didn't look: about 300 cases of tables and
their headings, messages with both a plain and an HTML copy, split texts, wrong types and charsets,
odd spaces, forwards' subjects, mailbox separators beside deleted messages, sent dates, repeated
options and `TZ`. 100,000 random and damaged messages each got an entry, and none panicked. A 300 MB
message, 90 nested ones and 300 priced files in one message each took about a second or less. The
slowest was a 25 MB Excel file with no type, at 4 s. The code hasn't changed, so the ten bugs above
are still open, and these are new.

Inputs are given as above: sent on 2027-01-04, with "Valid for 30 days." unless a period is shown,
and run with `--area 2400 --pitch 6 --date 2027-01-07`. **Each bug gave exit code 0, and no note,**
unless it says otherwise.

### Bugs, worst first
1. **A rate that's called a total is ranked as the job's price.** The attached CSV file
   `Description,Total price,Unit / Reroof,450,per square` costs $517.50, and should be ranked at that
   or not compared (rule 5). It's ranked at $18.75, as `$450.00 in total`. So is `Description,Total /
   Installed price per square,$450`, and so are the texts `Total: $450 installed, per square` and
   `Total: $450 - per square`. The sheet `Item,Price per square / Tear-off,60 / Shingles,340 /
   Total,400` costs $460.00, and is ranked at $16.67.
2. **An empty cell in a table changes the quote's date.** The CSV file `Job,PO,Quote date / Elm
   St,,12/01/2026 / Total,9500` expired on 2026-12-31, by the label above its date (NOTES.md), and is
   listed so if the PO is 7. It's ranked at $395.83, with a last day of 2027-02-03. An HTML table with
   an empty cell does the same. `Job,PO,Date,Last reroof / Elm St,,1/4/2027,6/1/2005 / Total,9500` is
   live, and is listed as expired on 2005-07-01.
3. **A second `--readings` silently drops the first.** Let r1 be `Source: crown.eml > quote.csv /
   From: Crown Exteriors / Skip: withdrawn`, and r2 be `Source: acme.eml / From: Acme Roofing / Price:
   $410 per square`. On examples/quotes, `--readings r1 --readings r2` should use both or stop, since
   a reading is never silently ignored (rule 9). Only r2 is used, and Crown's withdrawn quote is
   ranked first.
4. **A message's HTML is ignored if it also has a plain copy.** Both are in a multipart/alternative.
   - The HTML is `<s>Total: $9,500</s><br>New price to follow.`, and the plain copy has the same
     words. A struck price isn't read (NOTES.md), and isn't if the HTML comes alone. It's ranked at
     $395.83. `<s>$380 per square</s> Make that $450.` is ranked at $437.00, with a note of the $450.
   - The plain copy is empty, the HTML is `Total: $11,400`, and an attached text file says `Decking is
     $3.50 per sq ft.` It shouldn't be compared (rule 7), and is ranked at $402.50. A period of 2 days
     in such HTML is missed too, so a file's `Total: $9,500` is ranked until 2027-02-03.
5. **A live message vanishes after a deleted one.** A mailbox ends with a message that has
   `X-Mozilla-Status: 0009` or `X-Status: D`. Add a blank line and a live .eml file, with `Total:
   $8,000`, to its end. The report should list that message, or the damage (rule 6), and it lists the
   damage if the first isn't deleted. It says only "There's no valid quote to rank." The message is
   lost too after a proper `From ` line, if the deleted one has no final line break, or has a
   Content-Length that takes it in. It's also lost after a server's record and `From root`.
6. **A period is read from its first number and word alone.** Each of these has `Total: $9,500`, and
   was sent on 2026-12-28. `Valid for 2 week days` ended on 2026-12-30, and shouldn't be compared
   (NOTES.md on business days). It's ranked until 2027-01-11. `Valid for 1 week and 3 days` is live on
   2027-01-07, and is listed as expired on 2027-01-04. So is `Valid for 7 days to 14 days`, though a
   range shouldn't be compared.
7. **A forward's text is read again after a picture.** `Fwd: Quote` has three inline parts: the text
   `FYI /  / Begin forwarded message: /  / From: Dale / Date: November 1, 2026 / Subject: Quote /  /
   See photo`, a photo, and the text `Total: $9,500`. Forwarded text isn't read (NOTES.md), and this
   quote ended on 2026-12-01. It's ranked at $395.83 until 2027-02-03, as the forwarder's. The exit
   code is 1, but only for the photo.
8. **A line's amount is ranked as a rate.** The CSV file `Description,Qty,Unit,Amount ($) /
   Reroof,24,SQ,11400` costs $475.00, and should be ranked at that or not compared, as it isn't under
   `Amount`. It's ranked at $13,110.00, as `$11,400.00 per square`. So it is under `Extended price`,
   or under `Amount` beside `Qty.` or `Squares`.
9. **A Word or Excel file can go unlisted.** `Decking is $3.50 per sq ft.` comes with bid.xlsx, whose
   part has no Content-Type. The file should be under "Not compared" (README.md). It's nowhere in the
   report, and the side rate is ranked at $402.50. A bid.xlsx or bid.doc that's sent as text/plain,
   and a bid.jpg with no type, aren't listed either.
10. **A broken amount or unit is ranked on its first half.** In a text of type `text/plain;
    format=flowed; delsp=yes`, the lines `Total: $11, ` and `400` are shown as `Total: $11,400`, which
    costs $475.00. It's ranked at $0.46. `Total: $1O,800`, with a letter O, is unclear (rule 5), and is
    ranked at $0.04. `$4.50 per square foot` costs $517.50, and is ranked at $5.18 if its last space
    is a UTF-8 no-break space in a file that's labeled iso-8859-1.

### For the owner to decide
README.md or NOTES.md allows each of these, or doesn't speak of it.
- **Should a forward be known by its text too?** An undated file with `Total: $9,500`, in a forward
  of a message of November 1, isn't compared under `Fwd: Quote`. It's ranked until 2027-02-03 under
  `Re: Fwd: Quote`, `EXTERNAL: FW: Quote`, `[Fwd: Quote]` or a new subject. It's also ranked under
  `Fwd: Quote` if the file says `Scheduled start / 02/01/2027`, which passes for its own date.
- **Should earlier mail be left out of an attached file?** Some servers move the end of a reply into
  ATT00001.txt. If that has `On Nov 1, 2026, … wrote: /  / > Total: $9,500`, it's ranked until
  2027-02-03, though the reply says "That price has lapsed."
- **Should a forwarded cover note stop a rate?** Its `Rate includes waste.` isn't read, so a dated
  file's `$400 per square` is raised again, to $460.00.
- **Should two files be ranked as two quotes if they're halves of one job?** materials.txt, with
  `Total: $5,400`, and labor.txt, with `Total: $6,000`, are ranked at $225.00 and $250.00, with no
  note. The job costs $475.00.
- **Should your own messages be ranked?** A request in the same mailbox, `Our budget is $400 per
  square. Your price must be valid for 30 days.`, is ranked at $460.00, under your name.
- **How should a reading name one of two files with the same name?** Two attachments that are both
  called scan.pdf can only be skipped together, so neither can ever be ranked.
