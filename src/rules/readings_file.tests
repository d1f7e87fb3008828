// How the file of readings is named and matched to entries, and what Skip does.
import server/scenarios { CommandResult, run_command, write_file }
import ../main { compare, job, refusal, with_tool }
import ../samples { attachment, cheaper_offer, december, letter, letter_with, mailbox, pdf }

fn save_older_mailbox() {
  write_file("mail/older.mbox", mailbox([
    letter("Total: $9,600\nValid for 30 days.", "Crown", december),
    letter("Total: $9,000\nValid for 30 days.", "Dale"),
  ]))
}

table Spelling | option: Str {
  spaced       | "--readings "
  joined       | "--readings="
}

// A file of readings, and how many of the other arguments come before it.
data Naming { spelling: Spelling, position: Position }

type Position = Int where 0 <= it <= 4
type Namings = List<Naming> where it.size <= 3

// Naming the file

test "a file of readings that can't be read is an error, and an empty one changes nothing"
    with scenarios {
  with_tool(() => {
    save_older_mailbox()
    expect compare("--readings x") == refusal("\"x\": no such file or folder")
    expect compare(readings: each("", "\u{feff}\r\n")) == compare()

    write_file("latin.txt", concat(["Source: a\nSkip: Pe", [0xf1], "a"]))
    refused = compare("--readings {each("latin.txt", "mail")}")
    expect refused.exit_code == 2 and refused.stdout == ""
  })
}

test "the readings aren't read as mail, but a file with the same name and text is" with scenarios {
  with_tool(() => {
    write_file("mail/own.txt", "")
    write_file("mail/old/own.txt", "")
    shown = compare("--readings {each("mail/own.txt", "./mail/old/../own.txt")}")
    expect shown.stdout.lines()[6..] == ["      old/own.txt  it isn't a mail message with a sender"]
    expect run_command("mail/own.txt {job} --readings mail/own.txt").exit_code == 0
  })
}

test "a second --readings stops the run" with scenarios {
  with_tool(() => {
    write_file("mail/a.eml", letter("Total: $9,500. Valid for 30 days."))
    write_file("mail/b.eml", letter("Total: $9,900. Valid for 30 days.", "Best"))
    write_file("r1.txt", "Source: a.eml\nFrom: Acme\nSkip: withdrawn\n")
    write_file("r2.txt", "Source: b.eml\nFrom: Best\nPrice: $410 per square\n")
    again = each("--readings r2.txt", "--readings=r2.txt", "--readings r1.txt", "--readings x")
    refused = run_command(
      each(
        "mail {job} --readings r1.txt {again}",
        "--pitch 4 {again} mail {job} {again} --readings r1.txt",
      )
    )
    expect refused.exit_code == 2 and refused.stdout == "" and refused.stderr.contains("--readings")
  })
}

test "there's only a report if every file of readings that's named was applied" (namings: Namings)
    with scenarios {
  with_tool(() => {
    var words: List<Text> = ["mail", "--area 2400", "--pitch 6", "--date 2027-01-07", ""]
    write_file("mail/z.eml", letter(cheaper_offer))
    for at, naming in namings {
      write_file("mail/{at}.eml", letter(cheaper_offer))
      write_file("r{at}.txt", "Source: {at}.eml\nFrom: Acme\nSkip: withdrawn")
      words[naming.position].insert(0, "{naming.spelling.option}r{at}.txt ")
    }

    shown = run_command(words.join(" "))
    if namings.size <= 1 {
      expect shown.exit_code == 0 and shown.stdout.count("withdrawn") == namings.size
    } else {
      expect shown.exit_code == 2 and shown.stdout == "" and shown.stderr.contains("--readings")
    }
  })
}

// Matching entries, and faulty readings

test "a reading names an entry by its cells, as they're printed" with scenarios {
  with_tool(() => {
    (sender, from) = each(
      ("=?utf-8?Q?A=09B=E2=80=8E=C2=A0?=", "From: A\u{fffd}B"),
      ("=?utf-8?Q?=E2=80=8E?=", ""),
      ("A".repeat(101), "From: {"A".repeat(100)}..."),
    )
    write_file("mail/ a\tb.eml ", letter(cheaper_offer, sender))
    shown = compare(readings: "Source: a\u{fffd}b.eml\nSkip: no\n{from}")
    expect shown.exit_code == 0 and shown.stdout.lines()[4] == "Set aside"
  })
}

test "a reading that names no entry, or one that's been named, stops the run" with scenarios {
  with_tool(() => {
    save_older_mailbox()
    (name, why) = each(
      (
        "Source: older.mbox #1\nFrom: Dale",
        "no entry has the Source `older.mbox #1` and the From `Dale`",
      ),
      (
        "Source: older.mbox\nFrom: Dale",
        "no entry has the Source `older.mbox` and the From `Dale`",
      ),
      ("Source: older.mbox #2", "no entry has the Source `older.mbox #2` and an empty From"),
      ("From: Crown\nSource: older.mbox #1", "an earlier reading names the same entry"),
      ("From: Dale", "the reading has no Source"),
    )
    expect compare(
      readings: "Source: older.mbox #1\nFrom: Crown\nSkip: old\n\n{name}\nSkip: withdrawn"
    ) == refusal("line 5: {why}")
  })
}

test "a renumbered mailbox stops the run, even after a sound reading" with scenarios {
  with_tool(() => {
    write_file("mail/acme.eml", letter(cheaper_offer))
    save_older_mailbox()
    readings = "Source: acme.eml\nFrom: Acme\nValid: until 2027-01-31\n\n"
      + "Source: older.mbox #1\nFrom: Dale\nSkip: withdrawn by phone\n"
    expect compare(readings: readings)
      == refusal("line 5: no entry has the Source `older.mbox #1` and the From `Dale`")
  })
}

test "a reading with terms has to name one quote, with a sender and a sent date" with scenarios {
  with_tool(() => {
    only_skip = "the entry can only be skipped"
    (message, name, why) = each(
      (
        letter_with("Two options are attached.", [pdf("bid.pdf"), pdf("bid.pdf")]),
        "Source: a.eml > bid.pdf\nFrom: Acme",
        "several entries match, so they can only be skipped",
      ),
      (
        letter(cheaper_offer) + mailbox([letter(cheaper_offer)]),
        "Source: a.eml\nFrom: Acme",
        "{only_skip}: the message is damaged: another message is joined to its end",
      ),
      (
        letter(cheaper_offer, date: "soon"),
        "Source: a.eml\nFrom: Acme",
        "{only_skip}: its sent date is missing or can't be read",
      ),
      ("Two valleys.", "Source: a.eml", "{only_skip}: it isn't a mail message with a sender"),
      (
        "From: <>\nDate: {december}\n\n{cheaper_offer}",
        "Source: a.eml",
        "{only_skip}: it has no sender",
      ),
    )
    write_file("mail/a.eml", message)
    (price, valid) = ("Price: $11,040 flat", "Valid: until 2027-01-31")
    expect compare(readings: "{name}\n{each(price, valid, "{price}\n{valid}")}")
      == refusal("line 1: {why}")
    expect compare(readings: "{name}\nSkip: no").exit_code == 0
  })
}

test "a part with no unit stops the run" with scenarios {
  with_tool(() => {
    write_file("mail/acme.eml", letter("$400 per square.\nDumpster: $600\nValid for 30 days."))
    why = "`$600` isn't a clear dollar amount and then `flat`, `per square` or `per sq ft`"
    expect compare(readings: "\nSource: acme.eml\nFrom: Acme\nPrice: $400 per square + $600\n")
      == refusal("line 2: {why}")
  })
}

// Skip

test "Skip sets aside any entry, and all that match, in the order read" with scenarios {
  with_tool(() => {
    photo = attachment("image.jpg", "JFIF", "image/jpeg")
    write_file("mail/acme.eml", letter_with(cheaper_offer, [photo, photo]))
    write_file("mail/plans.txt", "Two valleys and a chimney.\n")
    save_older_mailbox()
    readings = """
      Source: plans.txt
      Skip: my own notes


      Source: older.mbox #2
      From: Dale
      Skip:   withdrawn by phone{"  "}

      Source: older.mbox #1
      From: Crown
      Skip: another job

      Source: acme.eml > image.jpg
      From: Acme
      Skip: photos

      """
    expected = """
      2,400 sq ft at 6/12 pitch, with 15% waste, on 2027-01-07

      Ranking, by cost per square after waste
      #  Per square  From  Quoted              Sent        Last day    Source
      1     $460.00  Acme  $400.00 per square  2027-01-04  2027-02-03  acme.eml

      Set aside
      From   Source                Why
      Acme   acme.eml > image.jpg  photos
      Acme   acme.eml > image.jpg  photos
      Crown  older.mbox #1         another job
      Dale   older.mbox #2         withdrawn by phone
             plans.txt             my own notes

      """
    expect compare(readings: "\u{feff}{readings.replace("\n", "\r\n")}")
      == CommandResult { stdout: expected }
  })
}

test "what's set aside comes last, and doesn't hide what wasn't compared" with scenarios {
  with_tool(() => {
    write_file("mail/a.eml", letter(cheaper_offer))
    write_file("mail/b.eml", letter("$400 per square", "Best"))
    shown = compare(readings: "Source: a.eml\nFrom: Acme\nSkip: withdrawn")
    expect shown.exit_code == 1
    expect shown.stdout.lines()[4..] == [
      "Not compared: read these yourself",
      "From  Source  Why",
      "Best  b.eml   it doesn't say how many days it stays valid",
      "",
      "Set aside",
      "From  Source  Why",
      "Acme  a.eml   withdrawn",
    ]
  })
}
