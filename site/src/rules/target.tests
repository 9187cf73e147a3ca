import ./helpers { measure }

test "a boom doesn't move a flat target, and its offset does" {
  boomy = measure("20 70\n40 70\n80 90\n160 70\n20k 70")
  expect Target {}.curve_for(boomy).all(level => level == 70000)
  expect Target { offset: -2.5 }.curve_for(boomy).all(level => level == 67500)
}

test "only what was measured sets the level" {
  expect Target {}.curve_for(measure("40 60\n160 80"))[0] == 70000
}

test "the tilt is per octave, and the bass lift is half done at 160 Hz" {
  flat = measure("20 0\n20k 0")
  tilted = Target { tilt: -0.5 }.curve_for(flat)
  expect tilted[96] - tilted[192] == 1000
  lifted = Target { bass: 6.0 }.curve_for(flat)
  expect lifted[144] - lifted[480] == 3000 and lifted[0] - lifted[480] > 5950
}

test "a pasted target gives its shape, and not its level" {
  curve = Target { pasted: measure("20 6\n80 0\n20k 0") }.curve_for(measure("20 70\n20k 70"))
  expect (curve[0], curve[48], curve[300]) == (76000, 73000, 70000)
}
