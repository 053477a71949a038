// One episode's reports, and the rules for adding to them. Nothing here touches the database.
import error
import json { Json }
import sql { Row }
import ./loudness { Levels, Limits }

// A report that's set aside is kept, but another duration's is current for its spec version.
pub type Standing = current | set_aside | superseded
pub Standing is Json
pub Standing is Row

pub type DurationMs = Int where it >= 1

// What a mixer filed.
pub data Filing is Row {
  spec_version: Text,
  duration_ms: DurationMs,
  levels: Levels,
  filed_by: Text,
}

pub data Report is Row {
  filing: Filing,
  passes: Bool,
  supersedes: Int?,
  is_flagged: Bool,
  standing: Standing,
}

// The keys are the reports' ids.
pub data History { reports: Map<Int, Report> = Map() }

// Each change loads the whole history, so a script that files in a loop has to be stopped
// somewhere.
pub const max_reports = 1_000

fn Filing.measures_same_as(self, other: Filing) -> Bool {
  @spec_version == other.spec_version and @duration_ms == other.duration_ms
}

// The spec's condition for superseding. The claims use it, so it's written apart from the code's.
spec fn may_supersede(new: Filing, earlier: Report) -> Bool {
  earlier.standing != :superseded
    and earlier.filing.spec_version == new.spec_version
    and earlier.filing.duration_ms == new.duration_ms
}

fn Report.is_current_for(self, spec_version: Str) -> Bool {
  @standing == :current and @filing.spec_version == spec_version
}

// No two reports are current for one spec version, and a new report never has two to supersede.
pub fn History.is_valid(self) -> Bool {
  @reports.all(
    (id, report) => report.standing == :superseded or @reports.all((other_id, other) => {
      other_id == id
        or other.standing == :superseded
        or other.filing.spec_version != report.filing.spec_version
        or (other.filing.duration_ms != report.filing.duration_ms
          and (other.standing != :current or report.standing != :current))
    })
  )
}

// Returns the id of the report that `filing` would supersede.
fn History.predecessor_of(self, filing: Filing) -> Int? {
  for id, report in @reports {
    if report.standing != :superseded and report.filing.measures_same_as(filing) { return id }
  }

  none
}

// Adds a report under `id`, judged by `limits`, which are those of its spec version.
pub fn History.file(edit self, id: Int, filing: Filing, limits: Limits) {
  require not @reports.has(id)
  claim fails == ((old @reports).size >= max_reports)

  // It's kept as it was filed, and passes exactly when it's within the limits.
  claim if succeeds {
    @reports[id].filing == filing
      and @reports[id].standing != :superseded
      and @reports[id].passes == loudness.is_within(filing.levels, limits)
  }

  // It supersedes the report that has its spec version and duration, and leaves all others alone.
  claim every earlier_id, earlier in old @reports {
    if succeeds and (old self).is_valid() {
      if may_supersede(filing, earlier) {
        @reports[earlier_id] == Report { ..earlier, standing: :superseded }
          and @reports[id].supersedes == earlier_id
      } else {
        @reports[earlier_id] == earlier and @reports[id].supersedes != earlier_id
      }
    }
  }

  // Any other resubmission is flagged. An episode's first report isn't.
  claim if succeeds and not (old @reports).any((_, earlier) => may_supersede(filing, earlier)) {
    @reports[id].supersedes is none and @reports[id].is_flagged == ((old @reports).size > 0)
  }

  // A report is never set aside without a flag.
  claim if succeeds and @reports[id].standing != :current { @reports[id].is_flagged }

  if @reports.size >= max_reports {
    fail error.conflict("This episode has {max_reports} reports already.", code: "too_many_reports")
  }

  supersedes = @predecessor_of(filing)
  var standing = Standing.current, is_flagged = @reports.size > 0
  if supersedes is some(earlier_id) {
    edit earlier = @reports[earlier_id]
    standing = earlier.standing

    // Filing the same thing twice mustn't take it off the reviewer's list.
    is_flagged = earlier.standing == :set_aside or earlier.is_flagged
    earlier.standing = :superseded
  } else if @reports.any((_, report) => report.is_current_for(filing.spec_version)) {
    standing = :set_aside
  }

  @reports[id] = Report {
    filing,
    passes: limits.allow(filing.levels),
    supersedes,
    is_flagged,
    standing,
  }
}
