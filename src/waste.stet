// How much extra material a roof needs, by its pitch.

// A pitch, as inches of rise per twelve inches of run. Three places allow for eighths of an inch.
pub type Inches = Decimal(3)
pub type Rise = Inches where it >= 0

pub type Percent = Int where 0 <= it <= 100

pub fn percent_for(rise: Rise) -> Percent {
  if rise <= 4 { 10 } else if rise <= 8 { 15 } else if rise <= 12 { 20 } else { 25 }
}

pub proof fn steeper_never_wastes_less(gentle: Rise, steep: Rise) {
  require gentle <= steep
  claim percent_for(gentle) <= percent_for(steep)
}

pub data Pitch { rise: Rise }

pub Pitch is Shown {
  fn text(self) -> Text { "{@rise.text().without_trailing_zeros()}/12" }
}

pub Pitch is FromText {
  misfit = "must be a rise per 12 inches, such as 6, 4.5 or 6/12"

  fn read(text: Str) -> Pitch? {
    rise = try Inches.read(text.strip_suffix("/12") else text.strip_suffix(":12") else text)
    Pitch { rise: try Rise.of(rise) }
  }
}
