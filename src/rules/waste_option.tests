// --waste replaces a band's usual percentage.
import server/scenarios { CommandResult, run_command, write_file }
import ../main { compare, job, refusal, save_rate_and_total, with_tool }
import ../samples { letter }
import ../waste

// What it changes

test "my own waste percentage can change the winner" with scenarios {
  with_tool(() => {
    save_rate_and_total()
    expected = """
      2,400 sq ft at 6/12 pitch, with 12% waste, on 2027-01-07

      Ranking, by cost per square after waste
      #  Per square  From   Quoted               Sent        Last day    Source
      1     $470.40  Acme   $420.00 per square   2027-01-04  2027-02-03  acme.eml
      2     $475.00  Birch  $11,400.00 in total  2027-01-03  2027-02-02  birch.eml

      """
    expect compare(each("--waste medium=12", "--waste=medium=12"))
      == CommandResult { stdout: expected }
  })
}

test "a band that I don't name keeps its usual percentage" with scenarios {
  with_tool(() => {
    save_rate_and_total()
    expected = """
      2,400 sq ft at 8/12 pitch, with 15% waste, on 2027-01-07

      Ranking, by cost per square after waste
      #  Per square  From   Quoted               Sent        Last day    Source
      1     $475.00  Birch  $11,400.00 in total  2027-01-03  2027-02-02  birch.eml
      2     $483.00  Acme   $420.00 per square   2027-01-04  2027-02-03  acme.eml

      """
    expect compare(each("--waste low=5 --waste steep=22", ""), pitch: "8")
      == CommandResult { stdout: expected }
  })
}

test "with no waste, a rate costs what it says" with scenarios {
  with_tool(() => {
    save_rate_and_total()
    write_file(
      "mail/cedar.eml",
      letter("$4.75 per sq ft. Valid for 30 days.", "Cedar", "2 Jan 2027 09:00 -0600"),
    )
    expected = """
      2,400 sq ft at 4/12 pitch, with 0% waste, on 2027-01-07

      Ranking, by cost per square after waste
      #  Per square  From   Quoted               Sent        Last day    Source
      1     $420.00  Acme   $420.00 per square   2027-01-04  2027-02-03  acme.eml
      2     $475.00  Cedar  $4.75 per sq ft      2027-01-02  2027-02-01  cedar.eml
      3     $475.00  Birch  $11,400.00 in total  2027-01-03  2027-02-02  birch.eml

      """
    expect compare("--waste medium=12 --waste low=0", pitch: "4")
      == CommandResult { stdout: expected }
  })
}

test "all four bands may be named, in any order" with scenarios {
  with_tool(() => {
    save_rate_and_total()
    options = "--waste medium=26 --waste very-steep=100 --waste low=22 --waste steep=28"
    expected = """
      2,400 sq ft at 8.125/12 pitch, with 28% waste, on 2027-01-07

      Ranking, by cost per square after waste
      #  Per square  From   Quoted               Sent        Last day    Source
      1     $475.00  Birch  $11,400.00 in total  2027-01-03  2027-02-02  birch.eml
      2     $537.60  Acme   $420.00 per square   2027-01-04  2027-02-03  acme.eml

      """
    expect compare(options, pitch: "8.125") == CommandResult { stdout: expected }
  })
}

test "my percentage raises just the parts of a reading that get waste" with scenarios {
  with_tool(() => {
    valid = "Valid for 30 days."
    write_file("mail/acme.eml", letter("$400.05 per square. {valid}"))
    write_file("mail/dale.eml", letter("$440 per square, waste included. {valid}", "Dale"))
    write_file(
      "mail/peak.eml",
      letter("Tear-off is $60 per square, and shingles are $340 per square. {valid}", "Peak"),
    )
    price = "$60 per square including waste + $340 per square + $850 flat"
    write_file("mail/mine.txt", "Source: peak.eml\nFrom: Peak\nPrice: {price}\n")
    expected = """
      2,400 sq ft at 12.5/12 pitch, with 30% waste, on 2027-01-07

      Ranking, by cost per square after waste
      #  Per square  From  Quoted                                                        Sent        Last day    Source
      1     $520.07  Acme  $400.05 per square                                            2027-01-04  2027-02-03  acme.eml
      2     $537.42  Peak  $60 per square including waste + $340 per square + $850 flat  2027-01-04  2027-02-03  peak.eml

      Notes on the ranking
      2  read by hand

      Not compared: read these yourself
      From  Source    Why
      Dale  dale.eml  its rate may already include waste

      """
    expect compare("--waste very-steep=30 --readings mail/mine.txt", pitch: "12.5")
      == CommandResult { exit_code: 1, stdout: expected }
  })
}

// What's refused

test "a --waste that can't be used stops the run, and says why" with scenarios {
  with_tool(() => {
    save_rate_and_total()
    (options, why) = each(
      ("--waste medium=12 --waste medium=12", "medium is named twice"),
      ("--waste medium=12.5", "`12.5` isn't a whole number from 0 to 100, in digits alone"),
      ("--waste low=5=6", "`5=6` isn't a whole number from 0 to 100, in digits alone"),
      ("--waste hip=18", "`hip` isn't low, medium, steep or very-steep"),
    )
    expect compare(options) == refusal("--waste: {why}")
  })
}

test "a --waste that isn't BAND=PERCENT is refused by name" with scenarios {
  with_tool(() => {
    save_rate_and_total()
    refused = compare("--waste {each("", "12", "medium", "medium 12", "=12", "medium=")}")
    expect refused.exit_code == 2 and refused.stdout == "" and refused.stderr.contains("--waste")
  })
}

test "less waste on a steeper roof is refused, whatever this roof's pitch" with scenarios {
  with_tool(() => {
    save_rate_and_total()
    (options, clash) = each(
      ("--waste medium=8", "low would be 10% and medium 8%"),
      ("--waste medium=22", "medium would be 22% and steep 20%"),
      ("--waste very-steep=29 --waste steep=30", "steep would be 30% and very-steep 29%"),
    )
    expect compare(options, pitch: each("2", "6", "10", "14"))
      == refusal("--waste: a steeper roof can't get less waste, but {clash}")
  })
}

test "--waste is named if it may be why there isn't one MAIL" with scenarios {
  with_tool(() => {
    hint = "roofquotes: each --waste takes one BAND=PERCENT, with no spaces\n"
    slip = each("mail --waste medium = 12", "mail --waste=low=5 medium=12", "--waste mail")
    refused = run_command("{job} {slip}")
    expect refused.exit_code == 2 and refused.stdout == "" and refused.stderr.ends_with(hint)
    expect run_command("mail more {job}")
      == refusal("too many arguments for MAIL: expected 1 (see --help)")
  })
}

test "the help describes --waste, and each band" with scenarios {
  with_tool(() => {
    help = run_command("--help").stdout
    expect help.contains("--waste BAND=PERCENT")
    for band in waste.Band.all { expect help.contains("{band.label} ({band.usual}% ") }
  })
}
