// Turns saved messages into quotes. A message that gives none is kept, with the reason.
import time
import zone
import extra/mime
import ./documents
import ./pages
import ./ranking { Item, Quote, Unread }
import ./replies
import ./sheets
import ./terms { Findings }

pub data Inbox { items: List<Item> = [] }  // in the order read

data Envelope { sender: Text, sent_at: Moment, sent_on: time.Date }

const limits = mime.Limits {}

// `depth` counts the messages that this one is attached inside.
pub fn Inbox.add_message(edit self, source: Str, bytes: [u8], depth: Int = 0) {
  (message, problems) = mime.parse(bytes, limits)
  sender = sender_of(message.headers) else {
    @add_unread(Unread { source, reason: "it isn't a mail message with a sender" })
    return
  }

  // A message that was cut short may end in "$4.50 per square", without its "foot".
  if problems.first() is some(problem) {
    @add_unread(Unread { source, sender, reason: "the message is damaged: {problem}" })
    return
  }

  envelope = envelope_of(sender, message.headers) else {
    @add_unread(Unread { source, sender, reason: "its sent date is missing or can't be read" })
    return
  }

  body = body_findings(message) catch e {
    @add_unread(Unread { source, sender, reason: "the message is damaged: {e}" })
    return
  }

  @add_contents(source, envelope, body, message.attachments(), depth)
}

fn body_findings(message: mime.Part) -> Findings {
  var findings = Findings {}
  for part in message.body_parts("text/plain") {
    // A part with a name is among the attachments too.
    if part.headers.file_name() is not none { continue }

    text = documents.text(part)
    plain = if documents.kind(part.headers) == :page { pages.to_text(text) } else { text }
    findings.add_text(replies.own_text(plain))
  }

  findings
}

// Each attachment that names a price is a quote. The message's text and its other attachments count
// toward all of those, since a cover note or a sheet of terms may be what gives the validity.
fn Inbox.add_contents(
  edit self,
  source: Str,
  envelope: Envelope,
  take body: Findings,
  attachments: [mime.Part],
  depth: Int,
) {
  listed_before = @items.size
  var common = body, priced = List<(Text, Findings)>()
  for part in attachments {
    name = "{source} > {part.headers.file_name() else part.headers.content_type()}"
    findings = @open_attachment(name, part, depth) catch e {
      @add_unread(Unread { source: name, sender: envelope.sender, reason: "{e}" })
      continue
    }

    if findings.names_a_price() { priced.push((name, findings)) } else { common.add(findings) }
  }

  for (name, findings) in priced {
    var whole = copy findings
    whole.add(common)
    @add_quote(name, envelope, whole)
  }

  // A cover note isn't listed if something that it came with is.
  if priced.is_empty() and (common.names_a_price() or @items.size == listed_before) {
    @add_quote(source, envelope, common)
  }
}

// An attached message has its own sender and date, so it's added by itself, and gives no findings.
fn Inbox.open_attachment(edit self, name: Str, part: mime.Part, depth: Int) -> Findings {
  var findings = Findings {}
  match documents.kind(part.headers) {
    :message if depth >= limits.max_depth => fail mime.RecoverableError.too_deep
    :message => @add_message(name, part.decoded_body_strict(), depth + 1)
    :logo => {}
    :text => findings.add_text(documents.text(part))
    :sheet => findings.add_text(sheets.to_text(documents.text(part)))
    :page => findings.add_text(pages.to_text(documents.text(part)))
    :unknown => fail documents.UnknownKind {}
  }

  findings
}

pub fn Inbox.add_unread(edit self, take unread: Unread) { @items.push(:unread(unread)) }

// Whether the item is a quote with just the terms that the findings settle to, or else is listed as
// unread because they don't settle.
spec fn is_item_for(item: Item, source: Str, envelope: Envelope, findings: Findings) -> Bool {
  match item {
    :quote(quote) => findings.settle(envelope.sent_on) returns settled
      and quote.price == settled.price
      and quote.valid_from == settled.valid_from
      and quote.valid_days == settled.valid_days
      and quote.source == source
      and quote.sender == envelope.sender
      and quote.sent_at == envelope.sent_at
      and quote.sent_on == envelope.sent_on
    :unread(unread) => not terms.has_clear_period(findings, envelope.sent_on)
      and unread.source == source
      and unread.sender == envelope.sender
  }
}

fn Inbox.add_quote(edit self, source: Str, envelope: Envelope, findings: Findings) {
  claim @items.size == old @items.size + 1 and (old @items).is_prefix_of(@items)
  claim is_item_for(@items[old @items.size], source, envelope, findings)

  settled = findings.settle(envelope.sent_on) catch doubt {
    @add_unread(Unread { source, sender: envelope.sender, reason: "{doubt}" })
    return
  }

  @items.push(:quote(Quote {
    sender: envelope.sender,
    source,
    sent_at: envelope.sent_at,
    sent_on: envelope.sent_on,
    valid_from: settled.valid_from,
    valid_days: settled.valid_days,
    price: settled.price,
    notes: notes_on(settled.other_amounts),
  }))
}

fn notes_on(other_amounts: [Text]) -> List<Text> {
  if other_amounts.is_empty() { return [] }

  // An itemized quote may have far more than would fit on a line.
  shown = other_amounts.first_items(5)
  left = other_amounts.size - shown.size
  rest = if left == 0 { "" } else { " and {left} more" }
  ["other amounts in it aren't counted: {shown.join(", ")}{rest}"]
}

fn sender_of(headers: mime.Headers) -> Text? {
  mailboxes = mime.parse_mailboxes_lossy(try headers.get("from"))
  mailbox = try mailboxes.first()
  if mailbox.name.is_blank() { mailbox.address } else { mailbox.name }
}

fn envelope_of(sender: Str, headers: mime.Headers) -> Envelope? {
  sent = try zone.parse_email_date(try headers.get_text("date"))
  local = sent.local_time()

  // RFC 5322 says to take an unknown zone as UTC.
  Envelope { sender, sent_at: sent.moment() else local.date.at(local.time), sent_on: local.date }
}
