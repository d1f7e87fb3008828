import cli
import io
import system
import time
import zone
import ./corrections
import ./cost
import ./ranking
import ./readings
import ./report { Report }
import ./saved_mail
import ./waste

// Ranks emailed roofing quotes by their cost per square after waste.
data Options {
  mail: cli.File,         // a folder of saved messages, a mailbox file or one message
  area: cost.SquareFeet,  // the roof's surface in square feet, before waste
  pitch: waste.Pitch,     // the rise per 12 inches, such as 6 or 6/12
  date: time.Date?,       // the day to compare on, such as 2027-01-07 (today if it's left out)
  readings: cli.File?,    // a text file of your own readings, which settle or set aside entries

  // your own waste for a band of pitch, a whole number from 0 to 100, as in medium=12.
  // The bands are low (10% up to 4/12), medium (15% up to 8/12), steep (20% up to 12/12)
  // and very-steep (25% beyond). Name each at most once. A steeper band can't end up
  // with less than a gentler one
  waste: List<(Text, Text)>,
}

Options is cli.Cli {
  mail as "MAIL",
  area as "--area SQFT",
  pitch as "--pitch RISE",
  readings as "--readings FILE",
  waste as "--waste BAND=PERCENT"
}

fn today() -> time.Date { zone.local(system.time_zone()).to_local(Clock.now()).date }

fn load_readings(file: cli.File?) -> List<readings.Reading> {
  if file is some(named) { readings.parse(io.read_text(named.path())) } else { [] }
}

// Whether --readings is given more than once, which has to be refused: std/cli keeps only the last,
// so the other file's readings would be silently ignored. Its `reject_repeats` would refuse every
// other option's repeats too, and a list's help would say that it can be repeated.
fn repeats_readings() -> Bool {
  args = Env.args()
  options_end = args.find_where(arg => arg == "--") else args.size
  args[..options_end].count(arg => arg.cut('=').0 == "--readings") > 1
}

fn read_choices(pairs: [(Text, Text)]) -> List<waste.Choice> {
  pairs.map(((label, digits)) => waste.Choice.parse(label, digits))
}

// Once std/cli has accepted the command line, this is the one way to stop with no report.
fn refuse(why: Str) -> u8 { io.report(2, "roofquotes: {system.unquoted_line(why)}") }

// A space in the value of --waste, or a value that's left out, throws off the count of operands.
// The error for that only names MAIL.
fn report_usage(error: cli.Error) -> u8 {
  exit_code = cli.report(error)
  if error.reason is :too_many | :too_few and Env.args().any(arg => arg.starts_with("--waste")) {
    Log.line("roofquotes: each --waste takes one BAND=PERCENT, with no spaces")
  }

  exit_code
}

fn main() -> u8 {
  // It compares all that it read, as the readings leave it, for the roof, with the waste and on the
  // date that it was given.
  claim before ranking.compare(items, roof, date) {
    any cli.read<Options>(_, _, _, _, _) returned options {
      roof.area == options.area
        and roof.rise == options.pitch.rise
        and any read_choices(pairs) returned choices {
          pairs == options.waste and waste.Scale.new(choices) returned roof.scale
        }
        and (options.date == date or (options.date is none and today returned date))
        and any corrections.apply(found, given) returned corrected {
          items == corrected.items
            and load_readings(options.readings) returned given
            and any saved_mail.load(path, _, left_out) returned mail {
              path == options.mail.path()
                and identical(left_out, options.readings?.path())
                and found == mail.items
            }
        }
    }
  }

  // Once it has applied the readings, it prints the report on that comparison, and nothing else.
  // The exit code is 0 just if everything was ranked, had expired or was set aside.
  claim not corrections.apply returned _ or any corrections.apply(_, _) returned corrected {
    any ranking.compare(items, roof, date) returned comparison {
      io.printed()
          == "{Report { roof, date, comparison, set_aside: corrected.set_aside }.render().trim_suffix("\n")}\n".bytes
        and result
          == if comparison.ranking.size + comparison.expired.size == items.size { 0 } else { 1 }
    }
  }

  // It only stops short of that if it can't tell what to do, is given --readings twice, can't use
  // --waste, can't read the folder or the readings, or finds a faulty reading. Then it prints no
  // report.
  claim cli.read<Options> failed
    or ((repeats_readings returned true
        or read_choices failed
        or waste.Scale.new failed
        or today failed
        or load_readings failed
        or saved_mail.load failed
        or corrections.apply failed)
      and result == 2
      and io.printed() == "".bytes)
    or corrections.apply returned _

  // A --waste that can't be used is never passed over.
  claim if read_choices failed or waste.Scale.new failed {
    result == 2 and io.printed() == "".bytes
  }

  // Nor is a second file of readings.
  claim before ranking.compare(_, _, _) { repeats_readings returned false }

  options = cli.read<Options>("roofquotes") catch e { return report_usage(e) }
  if repeats_readings() { return refuse("--readings can only be given once") }

  scale = waste.Scale(read_choices(options.waste)) catch e { return refuse("--waste: {e}") }
  date = (options.date else today()) catch e { return refuse(quoted_line("{e}")) }
  given = load_readings(options.readings) catch e { return refuse("{e}") }
  mail = saved_mail.load(
    options.mail.path(),
    options.mail.text(),
    options.readings?.path(),
  ) catch e {
    return refuse("{e}")
  }

  corrected = corrections.apply(mail.items, given) catch e { return refuse("{e}") }
  roof = cost.Roof { area: options.area, rise: options.pitch.rise, scale }
  comparison = ranking.compare(corrected.items, roof, date)
  report = Report { roof, date, comparison, set_aside: corrected.set_aside }
  Console.print(report.render().trim_suffix("\n"))
  if report.is_complete() { 0 } else { 1 }
}
