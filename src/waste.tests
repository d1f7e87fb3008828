test "each band of waste includes its upper edge" {
  expect usual_scale.percent_for(0) == 10
  expect usual_scale.percent_for(4) == 10
  expect usual_scale.percent_for(4.001) == 15
  expect usual_scale.percent_for(8) == 15
  expect usual_scale.percent_for(8.001) == 20
  expect usual_scale.percent_for(12) == 20
  expect usual_scale.percent_for(12.001) == 25
  expect usual_scale.percent_for(1_000_000) == 25
}

fn choice(band: Band, percent: Percent) -> Choice { Choice { band, percent } }

test "a choice is a band's name and a whole number up to 100" {
  expect Choice.parse("low", "0") == choice(:low, 0)
  expect Choice.parse("medium", each("12", "012")) == choice(:medium, 12)
  expect Choice.parse("steep", "20") == choice(:steep, 20)
  expect Choice.parse("very-steep", "100") == choice(:very_steep, 100)
}

test "any other name is refused" {
  label = each("", "hip", "Low", "low ", "very_steep", "very steep", "very")
  expect Choice.parse(label, "12") fails Problem.unknown_band(label)
}

test "any other kind of number is refused" {
  digits = each(
    "",
    "101",
    "-1",
    "-0",
    "+12",
    "12%",
    "12.0",
    "12.5",
    " 12",
    "1_2",
    "1e1",
    "0x10",
    "ten",
    "１２",
    "18446744073709551628",
  )
  expect Choice.parse("medium", digits) fails Problem.bad_percent(digits)
}

test "a choice replaces just its own band's percentage" {
  expect Scale([]) == usual_scale
  expect Scale([choice(:medium, 12)]).percents == [10, 12, 20, 25]
  expect Scale([choice(:very_steep, 100), choice(:low, 0)]).percents == [0, 15, 20, 100]
}

test "a band can't be named twice, even with the same percentage" {
  expect Scale([
    choice(:medium, 12),
    choice(:low, 5),
    choice(:medium, each(12, 13)),
  ]) fails Problem.repeated(:medium)
}

test "a band may tie with its neighbor, but not pass it" {
  expect Scale([choice(:medium, 10), choice(:steep, 25)]).percents == [10, 10, 25, 25]
  expect Scale([choice(:medium, 9)]) fails Problem.falling(choice(:low, 10), choice(:medium, 9))
  expect Scale([choice(:medium, 21)]) fails Problem.falling(choice(:medium, 21), choice(:steep, 20))
  expect Scale([choice(:very_steep, 19)]) fails Problem.falling(
    choice(:steep, 20),
    choice(:very_steep, 19),
  )
}

test "one choice makes room for another, in either order" {
  choices = [choice(:low, 18), choice(:medium, 19)]
  expect Scale(choices).percents == [18, 19, 20, 25]
  expect Scale(choices.reversed()) == Scale(choices)
}

test "a pitch is read with or without its run" {
  expect Pitch.read(each("4.5", "4.5/12", "4.5:12")) == Pitch { rise: 4.5 }
  expect Pitch.read(each("", "-1", "6/10", "/12", "6:12/12", "steep")) is none
}

test "a pitch reads back as it's printed" (pitch: Pitch) { expect Pitch.read("{pitch}") == pitch }
