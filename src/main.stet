import cli
import io
import system
import time
import zone
import ./cost
import ./ranking
import ./report { Report }
import ./saved_mail
import ./waste

// Ranks emailed roofing quotes by their cost per square after waste.
data Options {
  mail: cli.File,         // a folder of saved messages, a mailbox file or one message
  area: cost.SquareFeet,  // the roof's surface in square feet, before waste
  pitch: waste.Pitch,     // the rise per 12 inches, such as 6 or 6/12
  date: time.Date?,       // the day to compare on, such as 2027-01-07 (today if it's left out)
}

Options is cli.Cli {
  mail as "MAIL", area as "--area SQFT", pitch as "--pitch RISE"
}

fn today() -> time.Date { zone.local(system.time_zone()).to_local(Clock.now()).date }

fn main() -> u8 {
  // It compares all that it read, for the roof and on the date that it was given.
  claim before ranking.compare(items, roof, date) {
    any cli.read<Options>(_, _, _, _, _) returned options {
      roof.area == options.area
        and roof.rise == options.pitch.rise
        and (options.date == date or (options.date is none and today returned date))
        and any saved_mail.load(path, _) returned mail {
          path == options.mail.path() and items == mail.items
        }
    }
  }

  // Once it has read the mail, it prints the report on that comparison, and nothing else. The exit
  // code is 0 just if everything was ranked or had expired.
  claim not saved_mail.load returned _
    or any ranking.compare(items, roof, date) returned comparison {
      io.printed() == "{Report { roof, date, comparison }.render().trim_suffix("\n")}\n".bytes
        and result
          == if comparison.ranking.size + comparison.expired.size == items.size { 0 } else { 1 }
    }

  // It only stops short of that if it can't tell what to do, or can't read the folder.
  claim cli.read<Options> failed
    or ((today failed or saved_mail.load failed) and result == 2)
    or saved_mail.load returned _

  options = cli.read<Options>("roofquotes") catch e { return cli.report(e) }
  date = (options.date else today()) catch e { return io.report(2, "roofquotes: {e}") }
  mail = saved_mail.load(options.mail.path(), options.mail.text()) catch e {
    return io.report(2, "roofquotes: {e}")
  }

  roof = cost.Roof { area: options.area, rise: options.pitch.rise }
  comparison = ranking.compare(mail.items, roof, date)
  report = Report { roof, date, comparison }
  Console.print(report.render().trim_suffix("\n"))
  if report.is_complete() { 0 } else { 1 }
}
