const r128 = Limits { target_tenths: -230, tolerance_tenths: 5, ceiling_tenths: -10 }

fn filing_of(spec_version: Str, duration_ms: DurationMs, range_tenths: Int) -> Filing {
  levels = Levels { integrated_tenths: -230, range_tenths, true_peak_tenths: -30 }
  Filing { spec_version, duration_ms, levels, filed_by: "ann" }
}

// The reports' ids count up from 1, and no two have the same range.
fn History.add(edit self, spec_version: Str, duration_ms: DurationMs) {
  _ = @submit(@reports.size + 1, filing_of(spec_version, duration_ms, @reports.size), r128)
}

fn filed(filings: [(Str, DurationMs)]) -> History {
  var history = History {}
  for (spec_version, duration_ms) in filings { history.add(spec_version, duration_ms) }

  history
}

// Each report's standing, with a ! if it's flagged.
fn History.summary(self) -> Text {
  @reports
    .map((_, report) => "{report.standing.name}{if report.is_flagged { "!" } else { "" }}")
    .join(" ")
}

test "the same spec version and duration supersedes" {
  history = filed([("v1", 1000), ("v1", 1000), ("v1", 1000)])
  expect history.summary() == "superseded superseded current"
  expect history.reports.map((_, report) => report.supersedes) == [none, 1, 2]
}

test "a millisecond's difference is set aside and flagged" {
  expect filed([("v1", 1000), ("v1", each(999, 1001))]).summary() == "current set_aside!"
}

test "another spec version is flagged, and is current for that version" {
  expect filed([("v1", 1000), (each("v2", "V1"), 1000)]).summary() == "current current!"
}

test "a report supersedes its match, even if that isn't the latest" {
  expect filed([("v1", 1000), ("v1", 2000), ("v1", 1000)]).summary()
    == "superseded set_aside! current"
}

test "filing twice doesn't lose a flag" {
  expect filed([("v1", 1000), ("v1", 2000), ("v1", 2000)]).summary()
    == "current superseded! set_aside!"
  expect filed([("v1", 1000), ("v2", 1000), ("v2", 1000)]).summary()
    == "current superseded! current!"
}

test "an episode takes 1,000 reports and no more, but still knows a repeat" {
  var history = filed(List.filled(1_000, ("v1", DurationMs(1000))))
  expect history.add("v1", 1000) fails error.Error { status: 409, .. }
  expect history.submit(1_001, filing_of("v1", 1000, 999), r128) == 1_000
  expect history.submit(1_001, filing_of("v1", 1000, 998), r128) fails error.Error {
    status: 409,
    ..,
  }
}

fn History.give(edit self, id: Int, verdict: Verdict) { @decide(id, Review { verdict }) }

test "accepting a recut makes it current, and supersedes nothing" {
  var history = filed([("v1", 1000), ("v2", 1000), ("v1", 2000)])
  history.give(3, :accepted)
  expect history.summary() == "set_aside current! current!"

  // Replacing the accepted cut is news to the reviewer, and so is going back to the first.
  history.add("v1", 2000)
  history.add("v1", 1000)
  expect history.summary() == "superseded current! superseded! current! set_aside!"
}

test "a returned report keeps its standing until it's superseded" {
  var history = filed([("v1", 1000), ("v1", 2000)])
  for id in [1, 2] { history.give(id, :returned) }

  expect history.summary() == "current set_aside!"
  history.add("v1", 1000)
  history.add("v1", 2000)
  expect history.summary() == "superseded superseded! current set_aside!"
  expect history.reports[3].review.verdict == :pending
}

test "a correction is flagged after an acceptance, and not after a return" {
  (verdict, flag) = each((Verdict.accepted, "!"), (Verdict.returned, ""))
  var history = filed([("v1", 1000), ("v2", 1000)])
  for id in [1, 2] { history.give(id, verdict) }

  for spec_version in ["v1", "v2"] { history.add(spec_version, 1000) }

  expect history.summary() == "superseded superseded! current{flag} current{flag}"
}
