// How much extra material a roof needs, by its pitch.
import arrays

// A pitch, as inches of rise per twelve inches of run. Three places allow for eighths of an inch.
pub type Inches = Decimal(3)
pub type Rise = Inches where it >= 0

pub type Percent = Int where 0 <= it <= 100

// The bands of pitch, from the gentlest to the steepest.
pub table Band | label: Str   | usual: Percent {
  low          | "low"        | 10
  medium       | "medium"     | 15
  steep        | "steep"      | 20
  very_steep   | "very-steep" | 25
}

fn band_of(rise: Rise) -> Band {
  if rise <= 4 {
    :low
  } else if rise <= 8 {
    :medium
  } else if rise <= 12 {
    :steep
  } else {
    :very_steep
  }
}

// A percentage for each band.
pub type Scale { percents: [Percent; 4] }
  claim @percents[0] <= @percents[1] <= @percents[2] <= @percents[3]

pub const usual_scale = Scale { percents: arrays.map(Band.all, band => band.usual) }

pub fn Scale.percent_for(self, rise: Rise) -> Percent { @percents[Int(band_of(rise))] }

pub proof fn steeper_never_wastes_less(scale: Scale, gentle: Rise, steep: Rise) {
  require gentle <= steep
  claim scale.percent_for(gentle) <= scale.percent_for(steep)
}

pub data Pitch { rise: Rise }

pub Pitch is Shown {
  fn text(self) -> Text { "{@rise.text().without_trailing_zeros()}/12" }
}

pub Pitch is FromText {
  misfit = "must be a rise per 12 inches, such as 6, 4.5 or 6/12"

  fn read(text: Str) -> Pitch? {
    rise = try Inches.read(text.strip_suffix("/12") else text.strip_suffix(":12") else text)
    Pitch { rise: try Rise.of(rise) }
  }
}
