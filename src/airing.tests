fn current(spec_version: Str, verdict: Verdict, duration_ms: Int = 1000) -> Current {
  Current { spec_version, duration_ms, verdict }
}

const tv_and_web: List<Text> = ["tv", "web"]

test "an episode is ready when one cut is accepted under every required version" {
  episode = Progress { current: [current("web", :accepted), current("tv", :accepted)] }
  expect episode.reasons(tv_and_web) == [] and episode.reasons(["web"]) == []
}

test "nothing is ready in a season that requires nothing, and a flag still shows there" {
  expect Progress {}.reasons([]) == [:no_requirements]
  expect Progress { current: [current("tv", :accepted)], has_waiting_flag: true }.reasons([])
    == [:no_requirements, :flagged]
}

test "a report under a version that isn't required neither helps nor hinders" {
  other = current("TV", each(Verdict.all), 2000)
  expect Progress { current: [other] }.reasons(["tv"]) == [:missing]
  expect Progress { current: [other, current("tv", :accepted)] }.reasons(["tv"]) == []
}

test "a millisecond's difference between two required versions holds an episode back" {
  episode = Progress {
    current: [current("tv", :accepted), current("web", :accepted, each(999, 1001))],
  }

  expect episode.reasons(tv_and_web) == [:cuts_differ]
}

test "every reason that applies is given once, in order" {
  episode = Progress {
    current: [current("a", :pending), current("b", :pending), current("c", :returned, 2000)],
    has_waiting_flag: true,
  }

  expect episode.reasons(["a", "b", "c", "d", "e"])
    == [:missing, :returned, :pending, :flagged, :cuts_differ]
}
