// Neither a reply nor a forward renews an old quote.
import server/scenarios { CommandResult, write_file }
import ../main { compare, with_tool }
import ../outcomes { start_of, summary }
import ../samples { attachment, december, forward, letter, letter_with, lump_sum, offer, wrapped }
import ../terms

const no_price = "{terms.Doubt.no_price}"
const forwarded = "it was forwarded, and doesn't give the date that it was first sent"

// A reply with the sender's own words above some earlier mail, as various mail programs write it.
fn reply(words: Str, earlier: Str) -> Text {
  heading = "On Sun, Nov 1, 2026 at 9:00 AM Best"
  copied = "Cc: Al;\n{"Bo;\n".repeat(each(0, 8))}Cy"
  (kind, history) = each(
    ("plain", "\n\n{heading} wrote:\n\n> {earlier}"),
    ("plain", "\n\n{wrapped("{heading} wrote:")}\n\n{earlier}"),
    ("plain", "\n\nFrom: Best\nSent: Sunday\nTo: Ann\n{copied}\nSubject: Roof\n\n{earlier}"),
    ("html", "<div>{heading} wrote:</div><blockquote>{earlier}</blockquote>"),
    ("html", "<div class=yahoo_quoted><div>{heading} wrote:</div><div>{earlier}</div></div>"),
    (
      "html",
      "<table><tr><td>From:<td>Best<tr><td>Sent:<td>Sunday<tr><td>To:<td>Ann</table>{earlier}",
    ),
    ("html", "<pre>{heading} wrote:\n&gt; Hi\n&gt; {earlier}</pre>"),
  )
  letter("{words}{history}", fields: "Content-Type: text/{kind}\n")
}

// Replies

test "a reply doesn't renew the quote that it repeats" {
  expect summary(letter("Any news?\n> {offer}"))
    == ["a.eml: no total, price per square foot or price per square was found"]
}

test "a reply that repeats an old quote without marking its lines doesn't renew it" {
  heading = "On Sunday, November 1, 2026 at 09:00:00 AM CST, Best <bids@best.example> wrote:"
  expect start_of(letter("Any news?\n\n {heading}\n\n {lump_sum}")) == no_price
}

test "the earlier mail in a reply changes nothing, however it's set off" {
  words = each("Any news?", offer)
  expect summary(reply(words, "Total: $9,000. Valid for 5 days.")) == summary(letter(words))
}

test "an answer below the earlier mail is read" {
  (kind, history) = each(
    ("plain", "On Monday, Ann wrote:\n\n> Can you do $400/sq?\n\n"),
    ("html", "<p>On Monday, Ann wrote:</p><blockquote>Can you do $400/sq?</blockquote>"),
  )
  expect summary(letter("{history}{offer}", fields: "Content-Type: text/{kind}\n"))
    == summary(letter(offer))
}

// Forwards

test "forwarding an old quote's file doesn't renew it" {
  expect start_of(forward("Fwd: Quote", attachment("q.txt", lump_sum))) == forwarded
}

test "no forwarded file's period starts on the day of the forward" {
  subject = each("Fwd: Quote", "FW: Quote", "[EXTERNAL] fw: RE: Quote", "=?utf-8?Q?Fwd:_Quote?=")
  (file, start) = each(
    (attachment("q.html", lump_sum), forwarded),
    (attachment("q.csv", "Total,Valid days\n9000,14\n"), forwarded),
    (attachment("q.txt", "Date: 11/1/2026\n{lump_sum}"), "2026-11-01"),
    (attachment("q.eml", letter(lump_sum, date: "1 Nov 2026 08:00 -0600")), "2026-11-01"),
  )
  expect start_of(forward(subject, file)) == start
}

test "a file that answers a forward is the sender's own" {
  expect start_of(forward("Re: Fwd: Elm St", attachment("q.txt", lump_sum))) == "2027-01-04"
}

test "a forward's quote goes by its own date, and a reply's by what's new" with scenarios {
  with_tool(() => {
    undated = attachment("q.txt", "Total: $9,000. Valid for 30 days.")
    original = attachment(
      "best.eml",
      letter("Total: $9,600. Valid for 30 days.", "Best", december),
      "message/rfc822",
    )
    history = "On Sun, Nov 1, 2026, Crown wrote:\n> Total: $9,000. Valid for 90 days."
    dated = attachment("q.txt", "Date: 12/20/2026\n{lump_sum}")
    write_file("mail/a.eml", letter_with("FYI", [undated], "Office", subject: "Fwd: Quote"))
    write_file("mail/b.eml", letter_with("FYI", [original], "Office"))
    write_file("mail/c.eml", letter("$410 per square. Valid for 30 days.\n\n{history}", "Crown"))
    write_file("mail/d.eml", letter_with("FYI", [dated], "Office", subject: "Fwd: Quote"))
    expected = """
      2,400 sq ft at 6/12 pitch, with 15% waste, on 2027-01-07

      Ranking, by cost per square after waste
      #  Per square  From    Quoted               Sent        Last day    Source
      1     $450.00  Office  $10,800.00 in total  2027-01-04  2027-01-19  d.eml > q.txt
      2     $471.50  Crown   $410.00 per square   2027-01-04  2027-02-03  c.eml

      Expired
      From  Quoted              Sent        Last day    Source
      Best  $9,600.00 in total  2026-12-01  2026-12-31  b.eml > best.eml

      Not compared: read these yourself
      From    Source         Why
      Office  a.eml > q.txt  it was forwarded, and doesn't give the date that it was first sent

      """
    expect compare() == CommandResult { exit_code: 1, stdout: expected }
  })
}
