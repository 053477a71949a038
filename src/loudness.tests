const r128 = Limits { target_tenths: -230, tolerance_tenths: 5, ceiling_tenths: -10 }

fn mix(integrated_tenths: Level, true_peak_tenths: Level) -> Levels {
  Levels { integrated_tenths, range_tenths: 80, true_peak_tenths }
}

test "both ends of the tolerance pass, and a tenth beyond either doesn't" {
  expect r128.allow(mix(each(-235, -230, -225), -30))
  expect not r128.allow(mix(each(-236, -224, 230), -30))
}

test "a peak at the ceiling passes, and a tenth above it doesn't" {
  expect r128.allow(mix(-230, -10))
  expect not r128.allow(mix(-230, each(-9, 10)))
}

test "with no tolerance, only the target passes" {
  exact = Limits { ..r128, tolerance_tenths: 0 }
  expect exact.allow(mix(-230, -10)) and not exact.allow(mix(each(-231, -229), -10))
}
