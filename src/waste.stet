// How much extra material a roof needs, by its pitch.

// A pitch, as inches of rise per twelve inches of run. Three places allow for eighths of an inch.
pub type Inches = Decimal(3)
pub type Rise = Inches where it >= 0

pub type Percent = Int where 0 <= it <= 100

// The bands of pitch, from the gentlest to the steepest.
pub table Band | label: Str   | usual: Percent {
  low          | "low"        | 10
  medium       | "medium"     | 15
  steep        | "steep"      | 20
  very_steep   | "very-steep" | 25
}

fn band_of(rise: Rise) -> Band {
  if rise <= 4 {
    :low
  } else if rise <= 8 {
    :medium
  } else if rise <= 12 {
    :steep
  } else {
    :very_steep
  }
}

// A percentage for each band.
pub type Scale { percents: [Percent; 4] }
  claim @percents[0] <= @percents[1] <= @percents[2] <= @percents[3]

pub const usual_scale = Scale {
  percents: [Band.low.usual, Band.medium.usual, Band.steep.usual, Band.very_steep.usual],
}

// A percentage of the estimator's own.
pub data Choice { band: Band, percent: Percent }

pub type Problem =
  | unknown_band(Text)
  | bad_percent(Text)
  | repeated(Band)
  | falling(gentler: Choice, steeper: Choice)

pub Problem is Shown {
  fn text(self) -> Text {
    match self {
      :unknown_band(written) => "`{written}` isn't low, medium, steep or very-steep"
      :bad_percent(written) => "`{written}` isn't a whole number from 0 to 100, in digits alone"
      :repeated(band) => "{band.label} is named twice"
      :falling(gentler, steeper) =>
        "a steeper roof can't get less waste, but {gentler.band.label} would be {gentler.percent}% "
          + "and {steeper.band.label} {steeper.percent}%"
    }
  }
}

// Reads the two sides of BAND=PERCENT.
pub fn Choice.parse(label: Str, digits: Str) -> Choice {
  band = Band.all.first_where(known => known.label == label) else fail Problem.unknown_band(label)
  number = digits.parse_digits(10) else fail Problem.bad_percent(digits)
  percent = Percent.of(number) else fail Problem.bad_percent(digits)
  Choice { band, percent }
}

// A band that isn't named keeps its usual percentage.
spec fn wanted(choices: [Choice], band: Band) -> Percent {
  choices.last_where(choice => choice.band == band)?.percent else band.usual
}

pub fn Scale.new(choices: [Choice]) -> Scale {
  spec is_each_named_once = every band: Band { choices.count(choice => choice.band == band) <= 1 }
  spec never_falls = wanted(choices, :low)
    <= wanted(choices, :medium)
    <= wanted(choices, :steep)
    <= wanted(choices, :very_steep)
  claim succeeds == (is_each_named_once and never_falls)
  claim if succeeds {
    every rise: Rise { result.percent_for(rise) == wanted(choices, band_of(rise)) }
  }

  // No choice is ignored, and without any, nothing changes.
  claim if succeeds {
    every choice in choices { result.percents[Int(choice.band)] == choice.percent }
  }

  claim if choices.is_empty() { succeeds and result == usual_scale }

  for band in Band.all {
    if choices.count(choice => choice.band == band) > 1 { fail Problem.repeated(band) }
  }

  var percents = usual_scale.percents
  for at, choice in choices {
    invariant every band: Band { percents[Int(band)] == wanted(choices[..at], band) }

    percents[Int(choice.band)] = choice.percent
  }

  // This waits for the last choice, since a later one may make room for an earlier one.
  for at in 1..percents.size {
    gentler = Choice { band: Band.all[at - 1], percent: percents[at - 1] }
    steeper = Choice { band: Band.all[at], percent: percents[at] }
    if steeper.percent < gentler.percent { fail Problem.falling(gentler, steeper) }
  }

  Scale { percents }
}

pub fn Scale.percent_for(self, rise: Rise) -> Percent { @percents[Int(band_of(rise))] }

pub proof fn steeper_never_wastes_less(scale: Scale, gentle: Rise, steep: Rise) {
  require gentle <= steep
  claim scale.percent_for(gentle) <= scale.percent_for(steep)
}

pub data Pitch { rise: Rise }

pub Pitch is Shown {
  fn text(self) -> Text { "{@rise.text().without_trailing_zeros()}/12" }
}

pub Pitch is FromText {
  misfit = "must be a rise per 12 inches, such as 6, 4.5 or 6/12"

  fn read(text: Str) -> Pitch? {
    rise = try Inches.read(text.strip_suffix("/12") else text.strip_suffix(":12") else text)
    Pitch { rise: try Rise.of(rise) }
  }
}
