// What a mix measures, and whether that meets a loudness spec. Every level is a whole number of
// tenths, so -23.0 LUFS is -230, and nothing is rounded.
import json { Json }
import sql { Row }

// A thousand decibels either way is far beyond what any meter reads.
pub type Level = Int where -10_000 <= it <= 10_000
pub type Spread = Int where 0 <= it <= 10_000

pub data Limits is Json, Row {
  target_tenths: Level,
  tolerance_tenths: Spread,
  ceiling_tenths: Level,
}

pub data Levels is Json, Row {
  integrated_tenths: Level,
  range_tenths: Spread,
  true_peak_tenths: Level,
}

// The rule in the spec's words. The claims use it, so it's written apart from `Limits.allow`.
pub spec fn is_within(levels: Levels, limits: Limits) -> Bool {
  limits.target_tenths - limits.tolerance_tenths <= levels.integrated_tenths
    and levels.integrated_tenths <= limits.target_tenths + limits.tolerance_tenths
    and levels.true_peak_tenths <= limits.ceiling_tenths
}

pub fn Limits.allow(self, levels: Levels) -> Bool {
  claim result == is_within(levels, self)

  // A mix that's dead on target is never failed for its loudness, whatever its range.
  claim if levels.integrated_tenths == @target_tenths
      and levels.true_peak_tenths <= @ceiling_tenths {
    result
  }

  // No tolerance lets a peak over the ceiling through.
  claim if levels.true_peak_tenths > @ceiling_tenths { not result }

  deviation = (levels.integrated_tenths - @target_tenths).abs()
  deviation <= @tolerance_tenths and levels.true_peak_tenths <= @ceiling_tenths
}
