// Turns saved messages into quotes. A message that gives none is kept, with the reason.
import time
import zone
import extra/mime
import ./documents
import ./joins
import ./ranking { Item, NotCompared, Quote }
import ./replies
import ./terms { Findings }

pub data Inbox { items: List<Item> = [] }  // in the order read

data Envelope { sender: Text, sent_at: Moment, sent_on: time.Date }

data Attachment { name: Text, contents: Contents }

// An attached message has its own sender and date, so it's added by itself, and gives no findings.
type Contents = read(Findings) | message(List<u8>) | unreadable(reason: Text)

const limits = mime.Limits {}
const max_name_chars = 100

// Whether the item is the message or file at `source`, or something inside that.
pub spec fn is_from(item: Item, source: Str) -> Bool {
  match item {
    :quote(quote) => source.bytes.is_prefix_of(quote.source.bytes)
    :non_quote(row) => source.bytes.is_prefix_of(row.source.bytes)
  }
}

// Whether all of `before` is still there, and something from `source` has been added.
pub spec fn has_gained(before: [Item], after: [Item], source: Str) -> Bool {
  before.is_prefix_of(after) and any at in before.size..after.size { is_from(after[at], source) }
}

// `depth` counts the messages that this one is attached inside.
pub fn Inbox.add_message(edit self, source: Str, bytes: [u8], depth: Int = 0) {
  // Whatever its bytes are, a message is listed.
  claim has_gained(old @items, @items, source)

  (message, problems) = mime.parse(bytes, limits)
  sender = sender_of(message.headers) else {
    @add_non_quote(NotCompared { source, reason: "it isn't a mail message with a sender" })
    return
  }

  // A message that was cut short may end in "$4.50 per square", without its "foot".
  if problems.first() is some(problem) {
    @add_non_quote(NotCompared { source, sender, reason: "the message is damaged: {problem}" })
    return
  }

  if joins.runs_into_another(message, bytes) {
    reason = "the message is damaged: another message is joined to its end"
    @add_non_quote(NotCompared { source, sender, reason })
    return
  }

  envelope = envelope_of(sender, message.headers) else {
    reason = "its sent date is missing or can't be read"
    @add_non_quote(NotCompared { source, sender, reason })
    return
  }

  body = body_findings(message) catch e {
    @add_non_quote(NotCompared { source, sender, reason: "the message is damaged: {e}" })
    return
  }

  is_forward = replies.is_forward(message.headers.get_text("subject") else "")
  attachments =
    documents.files(message).map(part => open_attachment(source, part, depth, is_forward))
  @add_contents(source, envelope, body, attachments, depth)
}

fn body_findings(message: mime.Part) -> Findings {
  var findings = Findings {}
  for part in message.body_parts("text/plain") {
    // A part with a name is among the attachments too.
    if part.headers.file_name() is not none { continue }

    text = documents.text(part, documents.kind(part.headers))
    findings.add_text(replies.without_earlier_mail(text))
  }

  findings
}

fn open_attachment(source: Str, part: mime.Part, depth: Int, is_forwarded: Bool) -> Attachment {
  claim source.bytes.is_prefix_of(result.name.bytes)

  name = "{source} > {shortened(part.headers.file_name() else part.headers.content_type())}"
  contents = contents_of(part, depth) catch e { Contents.unreadable("{e}") }

  // A file comes along with a forward, whose date says nothing about when the quote was made.
  if is_forwarded and contents is :read(found) and found.names_a_price() and not found.is_dated() {
    reason = "it was forwarded, and doesn't give the date that it was first sent"
    return Attachment { name, contents: :unreadable(reason) }
  }

  Attachment { name, contents }
}

fn contents_of(part: mime.Part, depth: Int) -> Contents {
  kind = documents.kind(part.headers)
  if kind == :message {
    if depth >= limits.max_depth { fail mime.RecoverableError.too_deep }
    return :message(part.decoded_body_strict())
  }

  var findings = Findings {}
  findings.add_text(documents.text(part, kind))
  :read(findings)
}

fn Inbox.add_contents(
  edit self,
  source: Str,
  envelope: Envelope,
  body: Findings,
  attachments: [Attachment],
  depth: Int,
) {
  proved require every attachment in attachments {
    source.bytes.is_prefix_of(attachment.name.bytes)
  }

  claim has_gained(old @items, @items, source)

  // A file that can't be read is listed, and so is an attached message, whatever else is.
  claim every attachment in attachments {
    attachment.contents is :read(_) or has_gained(old @items, @items, attachment.name)
  }

  spec quotes = quotes_in(source, envelope, body, attachments)
  claim @items.last_items(quotes.size) == quotes

  // Each has an entry of its own, even if several have the same name.
  claim @items.size - old @items.size >= attachments.count(is_listed_apart) + quotes.size

  for at, attachment in attachments {
    invariant every done in attachments[..at] {
      done.contents is :read(_) or has_gained(old @items, @items, done.name)
    }

    match attachment.contents {
      :read(_) => {}
      :message(bytes) => @add_message(attachment.name, bytes, depth + 1)
      :unreadable(reason) => @add_unreadable_file(attachment.name, envelope, reason)
    }
  }

  @items.append(quotes_in(source, envelope, body, attachments))
}

// Unlike a non-quote, the file has a sender and a date, and a reading may give it terms. So it's
// kept as a quote whose terms are both in doubt.
fn Inbox.add_unreadable_file(edit self, source: Str, envelope: Envelope, reason: Str) {
  claim has_gained(old @items, @items, source)

  @items.push(:quote(Quote {
    sender: envelope.sender,
    source,
    sent_at: envelope.sent_at,
    sent_on: envelope.sent_on,
    validity: :unclear(:unreadable_file(reason)),
    price: :unclear(:unreadable_file(reason)),
    file_problem: reason,
  }))
}

spec fn is_listed_apart(attachment: Attachment) -> Bool { attachment.contents is not :read(_) }

spec fn priced_file(attachment: Attachment) -> (Text, Findings)? {
  if attachment.contents is :read(found) and found.names_a_price() {
    (attachment.name, found)
  } else {
    none
  }
}

spec fn unpriced_file(attachment: Attachment) -> Findings? {
  if attachment.contents is :read(found) and not found.names_a_price() { found } else { none }
}

// Each attachment that names a price is a quote. The message's text and its other attachments count
// toward all of those, since a cover note or a sheet of terms may be what gives the validity.
fn quotes_in(
  source: Str,
  envelope: Envelope,
  body: Findings,
  attachments: [Attachment],
) -> List<Item> {
  spec priced = attachments.filter_map(priced_file)
  spec shared = [body] + attachments.filter_map(unpriced_file)
  claim if priced.size > 0 {
    result.size == priced.size and every at, (name, in_file) in priced {
      is_item_from(result[at], name, envelope, [in_file] + shared)
    }
  }

  // A cover note with no price isn't listed if something that it came with is.
  claim if priced.size == 0 {
    if body.names_a_price() or attachments.all(file => file.contents is :read(_)) {
      result.size == 1 and is_item_from(result[0], source, envelope, shared)
    } else {
      result.size == 0
    }
  }

  var common = body
  for at, attachment in attachments {
    invariant terms.is_join(common, [body] + attachments[..at].filter_map(unpriced_file))

    if attachment.contents is :read(found) and not found.names_a_price() { common.add(found) }
  }

  var items = List<Item>()
  for at, attachment in attachments {
    invariant items.size == attachments[..at].filter_map(priced_file).size
    invariant every i, (name, in_file) in attachments[..at].filter_map(priced_file) {
      is_item_from(items[i], name, envelope, [in_file] + shared)
    }

    if attachment.contents is :read(found) and found.names_a_price() {
      var whole = copy found
      whole.add(common)
      prove terms.is_join(whole, [found] + shared)
      items.push(item_for(attachment.name, envelope, whole))
    }
  }

  has_listed_attachment = attachments.any(attachment => attachment.contents is not :read(_))
  if items.is_empty() and (body.names_a_price() or not has_listed_attachment) {
    items.push(item_for(source, envelope, common))
  }

  items
}

// Whether the item is what all of the texts come to, when they're taken together.
spec fn is_item_from(item: Item, source: Str, envelope: Envelope, texts: [Findings]) -> Bool {
  any whole: Findings {
    terms.is_join(whole, texts) and is_item_for(item, source, envelope, whole)
  }
}

pub fn Inbox.add_non_quote(edit self, take row: NotCompared) {
  claim has_gained(old @items, @items, row.source)

  @items.push(:non_quote(row))
}

// Whether the item is a quote with just the terms that the findings settle to.
spec fn is_item_for(item: Item, source: Str, envelope: Envelope, findings: Findings) -> Bool {
  settled = findings.settle(envelope.sent_on)
  item is :quote(quote)
    and quote.price == settled.price
    and quote.validity == settled.validity
    and quote.source == source
    and quote.sender == envelope.sender
    and quote.sent_at == envelope.sent_at
    and quote.sent_on == envelope.sent_on
}

fn item_for(source: Str, envelope: Envelope, findings: Findings) -> Item {
  claim is_item_for(result, source, envelope, findings)

  settled = findings.settle(envelope.sent_on)
  :quote(Quote {
    sender: envelope.sender,
    source,
    sent_at: envelope.sent_at,
    sent_on: envelope.sent_on,
    validity: settled.validity,
    price: settled.price,
    notes: notes_on(settled.other_amounts),
  })
}

fn notes_on(other_amounts: [Text]) -> List<Text> {
  if other_amounts.is_empty() { return [] }

  // An itemized quote may have far more than would fit on a line.
  shown = other_amounts.first_items(5)
  left = other_amounts.size - shown.size
  rest = if left == 0 { "" } else { " and {left} more" }
  ["other amounts in it aren't counted: {shown.join(", ")}{rest}"]
}

fn sender_of(headers: mime.Headers) -> Text? {
  mailboxes = mime.parse_mailboxes_lossy(try headers.get("from"))
  mailbox = try mailboxes.first()
  shortened(if mailbox.name.is_blank() { mailbox.address } else { mailbox.name })
}

// The report pads every row to its longest name.
fn shortened(name: Str) -> Text {
  if name.char_count() <= max_name_chars { return name }

  var start = ""
  for char in name.char_list().first_items(max_name_chars) { start.push_char(char) }
  "{start}..."
}

fn envelope_of(sender: Str, headers: mime.Headers) -> Envelope? {
  sent = try zone.parse_email_date(try headers.get_text("date"))
  local = sent.local_time()

  // RFC 5322 says to take an unknown zone as UTC.
  Envelope { sender, sent_at: sent.moment() else local.date.at(local.time), sent_on: local.date }
}
