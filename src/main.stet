import cli
import ./waste

// Ranks emailed roofing quotes by their cost per square after waste.
data Options {
  pitch: waste.Pitch,  // the rise per 12 inches, such as 6 or 6/12
}

Options is cli.Cli { pitch as "--pitch RISE" }

fn main() -> u8 {
  options = cli.read<Options>("roofquotes") catch e { return cli.report(e) }
  Console.print("{options.pitch} pitch, {waste.percent_for(options.pitch.rise)}% waste")
  0
}
