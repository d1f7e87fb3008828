// Turns saved messages into quotes. A message that gives none is kept, with the reason.
import time
import zone
import extra/mime
import ./ranking { Quote }
import ./replies
import ./terms { Findings }

// `sender` is empty if it isn't known.
pub data Unread { source: Text, sender: Text = "", reason: Text }

pub data Inbox { quotes: List<Quote> = [], unread: List<Unread> = [] }

data Envelope { sender: Text, sent_at: Moment, sent_on: time.Date }

pub fn Inbox.add_message(edit self, source: Str, bytes: [u8]) {
  (message, problems) = mime.parse(bytes, mime.Limits {})
  sender = sender_of(message.headers) else {
    @unread.push(Unread { source, reason: "it isn't a mail message with a sender" })
    return
  }

  // A message that was cut short may end in "$4.50 per square", without its "foot".
  if problems.first() is some(problem) {
    @unread.push(Unread { source, sender, reason: "the message is damaged: {problem}" })
    return
  }

  envelope = envelope_of(sender, message.headers) else {
    @unread.push(Unread { source, sender, reason: "its sent date is missing or can't be read" })
    return
  }

  var findings = Findings {}
  for part in message.body_parts("text/plain") {
    findings.add_text(replies.own_text(part.text_lossy()))
  }

  @add_quote(source, envelope, findings)
}

fn Inbox.add_quote(edit self, source: Str, envelope: Envelope, findings: Findings) {
  settled = findings.settle() catch doubt {
    @unread.push(Unread { source, sender: envelope.sender, reason: "{doubt}" })
    return
  }

  var notes = List<Text>()
  if not settled.other_amounts.is_empty() {
    notes.push("other amounts in it aren't counted: {settled.other_amounts.join(", ")}")
  }

  @quotes.push(Quote {
    sender: envelope.sender,
    source,
    sent_at: envelope.sent_at,
    sent_on: envelope.sent_on,
    valid_days: settled.valid_days,
    price: settled.price,
    notes,
  })
}

fn sender_of(headers: mime.Headers) -> Text? {
  mailboxes = mime.parse_mailboxes_lossy(try headers.get("from"))
  mailbox = try mailboxes.first()
  if mailbox.name.is_blank() { mailbox.address } else { mailbox.name }
}

fn envelope_of(sender: Str, headers: mime.Headers) -> Envelope? {
  sent = try zone.parse_email_date(try headers.get_text("date"))
  local = sent.local_time()

  // RFC 5322 says to take an unknown zone as UTC.
  Envelope { sender, sent_at: sent.moment() else local.date.at(local.time), sent_on: local.date }
}
