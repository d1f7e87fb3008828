test "each band of waste includes its upper edge" {
  expect usual_scale.percent_for(0) == 10
  expect usual_scale.percent_for(4) == 10
  expect usual_scale.percent_for(4.001) == 15
  expect usual_scale.percent_for(8) == 15
  expect usual_scale.percent_for(8.001) == 20
  expect usual_scale.percent_for(12) == 20
  expect usual_scale.percent_for(12.001) == 25
  expect usual_scale.percent_for(1_000_000) == 25
}

test "a pitch is read with or without its run" {
  expect Pitch.read(each("4.5", "4.5/12", "4.5:12")) == Pitch { rise: 4.5 }
  expect Pitch.read(each("", "-1", "6/10", "/12", "6:12/12", "steep")) is none
}

test "a pitch reads back as it's printed" (pitch: Pitch) { expect Pitch.read("{pitch}") == pitch }
