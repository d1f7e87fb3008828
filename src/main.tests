// These tests run the real main on a simulated machine, as do many in rules/, by these helpers.
import extra/mbox
import server/scenarios { CommandResult, run_command, write_file }
import ./samples { cheaper_offer, letter, live_quote, mailbox }

pub const job = "--area 2400 --pitch 6 --date 2027-01-07"

const senders: List<Str> = ["Acme", "Best", "Crown", "Dale", "Elm"]

pub fn with_tool(scene: fn()) { scenarios.run(main, autostart: false, scene) }

// Saves up to five quotes that are each valid for 30 days, as mail/a.eml, mail/b.eml and so on.
pub fn save_quotes(quotes: [Str]) {
  for at, quote in quotes {
    name = senders[at].first_bytes(1).lower_ascii()
    write_file("mail/{name}.eml", live_quote(quote, senders[at]))
  }
}

pub fn save_rate_and_total() {
  write_file("mail/acme.eml", letter("$420 per square. Valid for 30 days."))
  write_file(
    "mail/birch.eml",
    letter("Total: $11,400. Valid for 30 days.", "Birch", "3 Jan 2027 09:00 -0600"),
  )
}

// Runs the tool on the folder `mail`. `readings` is the text of a file for --readings.
pub fn compare(options: Str = "", pitch: Str = "6", readings: Str? = none) -> CommandResult {
  command = "mail --area 2400 --pitch {pitch} --date 2027-01-07 {options}"
  text = readings else return run_command(command)
  write_file("readings.txt", text)
  run_command("{command} --readings readings.txt")
}

pub fn refusal(why: Str) -> CommandResult {
  CommandResult { exit_code: 2, stderr: "roofquotes: {why}\n" }
}

// The command line

test "a wrong command line is refused" with scenarios {
  with_tool(() => {
    write_file("a.eml", "")
    wrong = each(
      "--area 0 --pitch 6",
      "--area -5 --pitch 6",
      "--area 2400 --pitch -1",
      "--area 2400 --pitch 6 --date 2027-02-30",
      "--area 2400",
    )
    refused = run_command("a.eml {wrong}")
    expect refused.exit_code == 2 and refused.stdout == ""
  })
}

test "of any other option that's repeated, the last counts" with scenarios {
  with_tool(() => {
    save_rate_and_total()
    expect run_command("mail --area 1 --pitch 0 --date 2020-01-01 {job}") == compare()
  })
}

test "the date is today's where the estimator is" with scenarios {
  with_tool(() => {
    write_file("a.eml", "")
    for (rule, offset) in [("AAA-14", 14h), ("BBB+11", -11h)] {
      shown = run_command("TZ={rule} a.eml --area 1 --pitch 0").stdout
      expect shown.lines()[0].ends_with("on {time.date(Clock.now() + offset)}")
    }
  })
}

test "an unknown time zone stops the run, unless the date is given" with scenarios {
  with_tool(() => {
    save_rate_and_total()
    expect run_command("TZ=No/Zone mail --area 2400 --pitch 6")
      == refusal("\"{zone.UnknownZone { setting: "No/Zone" }}\"")
    expect run_command("TZ=No/Zone mail {job}") == compare()
  })
}

// The mail that it names

test "a missing folder is an error" with scenarios {
  with_tool(() => {
    expect run_command("x {job}")
      == CommandResult { exit_code: 2, stderr: "roofquotes: \"x\": no such file or folder\n" }
  })
}

test "a mailbox is read by itself or in a folder, without its deleted messages" with scenarios {
  with_tool(() => {
    write_file("mail/Quotes", mailbox([
      letter(">From us: $400/sq, valid 30 days", "Acme"),
      letter("$100/sq, valid 30 days", "Gone", fields: "X-Mozilla-Status: 0009\n"),
      letter("$390/sq, valid 30 days", "Best"),
    ]))
    (path, name) = each(("mail", "Quotes"), ("mail/Quotes", "mail/Quotes"))
    shown = run_command("{path} {job}")
    expect shown.exit_code == 0
    expect shown.stdout.lines()[4..] == [
      "1     $448.50  Best  $390.00 per square  2027-01-04  2027-02-03  {name} #3",
      "2     $460.00  Acme  $400.00 per square  2027-01-04  2027-02-03  {name} #1",
    ]
  })
}

test "a folder is read with its mailboxes and subfolders, but not what's hidden" with scenarios {
  with_tool(() => {
    write_file("mail/a.eml", letter(cheaper_offer))
    write_file("mail/box", mailbox([
      letter("$300 per square. Valid for 30 days.", "Dale", fields: "X-Status: D\n"),
      letter("Total: $7,000. Valid for 30 days.", "Crown", "8 Jan 2027 09:00 -0600"),
    ]))
    write_file(
      "mail/old/b.eml",
      letter("$4.00 per sq ft. Valid for 30 days.", "Best", "4 Jan 2027 15:30 +0100"),
    )
    write_file("mail/.trash/e.eml", live_quote("$200 per square.", "Elm"))
    expected = """
      1,733.25 sq ft at 4.5/12 pitch, with 15% waste, on 2027-01-07

      Ranking, by cost per square after waste
      #  Per square  From   Quoted              Sent        Last day    Source
      1     $403.87  Crown  $7,000.00 in total  2027-01-08  2027-02-07  box #2
      2     $460.00  Best   $4.00 per sq ft     2027-01-04  2027-02-03  old/b.eml
      3     $460.00  Acme   $400.00 per square  2027-01-04  2027-02-03  a.eml

      Notes on the ranking
      1  it was sent after 2027-01-07

      """
    expect run_command("mail --area 1733.25 --pitch 4.5/12 --date 2027-01-07")
      == CommandResult { stdout: expected }
  })
}

test "a mailbox that can't be split is listed" with scenarios {
  with_tool(() => {
    write_file("box", mailbox([letter("$400/sq, valid 30 days")]).replace("\n", "\r"))
    shown = run_command("box {job}")
    expect shown.exit_code == 1 and shown.stdout.contains("{mbox.FormatError {}}")
  })
}
