// The rules for whether an episode, and a season, may go to air. Nothing here touches the database.
import json { Json }
import sql { Row }
import ./history { Verdict }

// What can hold an episode back, in the order that they're shown.
pub type Reason = no_requirements | missing | returned | pending | flagged | cuts_differ
pub Reason is Json

// What the rules need of a report that's current for its spec version.
pub data Current is Row { spec_version: Text, duration_ms: Int, verdict: Verdict }

// An episode's current reports, and whether any of its reports is on the flagged list.
pub data Progress { current: List<Current> = [], has_waiting_flag: Bool = false }

// Each reason as it's promised. The claims use it, so it's written apart from the code's.
spec fn applies(reason: Reason, required: [Text], episode: Progress) -> Bool {
  match reason {
    :no_requirements => required.size == 0
    :missing => any version in required {
      every report in episode.current { report.spec_version != version }
    }
    :returned => any report in episode.current {
      required.has(report.spec_version) and report.verdict == :returned
    }
    :pending => any report in episode.current {
      required.has(report.spec_version) and report.verdict == :pending
    }
    :flagged => episode.has_waiting_flag
    :cuts_differ => any report in episode.current {
      any other in episode.current {
        required.has(report.spec_version)
          and required.has(other.spec_version)
          and report.duration_ms != other.duration_ms
      }
    }
  }
}

// Whether a reviewer has accepted the current report for this version, and it's of this duration.
spec fn has_accepted(episode: Progress, version: Str, duration_ms: Int) -> Bool {
  any report in episode.current {
    report.spec_version == version
      and report.verdict == :accepted
      and report.duration_ms == duration_ms
  }
}

// The ledger keeps this true.
spec fn has_one_per_version(episode: Progress) -> Bool {
  every report in episode.current {
    every other in episode.current { report.spec_version != other.spec_version or report == other }
  }
}

// Returns all that holds the episode back, if its season requires these versions.
pub fn Progress.reasons(self, required: [Text]) -> List<Reason> {
  claim every reason: Reason { result.has(reason) == applies(reason, required, self) }
  claim every i in 1..result.size { Int(result[i - 1]) < Int(result[i]) }

  // Nothing goes to air unless one cut of it was accepted under all that's required.
  claim if result.is_empty() {
    required.size > 0 and not @has_waiting_flag and any cut in @current {
      every version in required { has_accepted(self, version, cut.duration_ms) }
    }
  }

  // And nothing else holds it back.
  claim every duration_ms: Int {
    if has_one_per_version(self)
        and required.size > 0
        and not @has_waiting_flag
        and every version in required { has_accepted(self, version, duration_ms) } {
      result.is_empty()
    }
  }

  judged = @current.filter(report => required.has(report.spec_version))
  Reason.all.filter(reason => match reason {
    :no_requirements => required.is_empty()
    :missing => required.any(version => not judged.any(report => report.spec_version == version))
    :returned => judged.any(report => report.verdict == :returned)
    :pending => judged.any(report => report.verdict == :pending)
    :flagged => @has_waiting_flag
    :cuts_differ => judged.any(report => report.duration_ms != judged[0].duration_ms)
  })
}
