// One episode's reports, and the rules for filing and reviewing them. Nothing here touches the
// database.
import error
import json { Json }
import sql { Row }
import ./loudness { Levels, Limits }

// A report that's set aside is kept, but another duration's is current for its spec version.
pub type Standing = current | set_aside | superseded
pub Standing is Json
pub Standing is Row

pub type Verdict = pending | accepted | returned
pub Verdict is Json
pub Verdict is Row

pub type DurationMs = Int where it >= 1

// What a mixer filed.
pub data Filing is Row {
  spec_version: Text,
  duration_ms: DurationMs,
  levels: Levels,
  filed_by: Text,
}

pub data Review is Row {
  verdict: Verdict = :pending,
  note: Text? = none,
  reviewed_by: Text? = none,
  reviewed_at: Moment? = none,
}

pub data Report is Row {
  filing: Filing,
  passes: Bool,
  supersedes: Int?,
  is_flagged: Bool,
  standing: Standing,
  review: Review = Review {},
}

// The keys are the reports' ids.
pub data History { reports: Map<Int, Report> = Map() }

// Each change loads the whole history, so a script that files in a loop has to be stopped
// somewhere.
pub const max_reports = 1_000

fn Filing.measures_same_as(self, other: Filing) -> Bool {
  @spec_version == other.spec_version and @duration_ms == other.duration_ms
}

// The spec's condition for superseding. The claims use it, so it's written apart from the code's.
pub spec fn may_supersede(new: Filing, earlier: Report) -> Bool {
  earlier.standing != :superseded
    and earlier.filing.spec_version == new.spec_version
    and earlier.filing.duration_ms == new.duration_ms
}

pub spec fn is_on_flagged_list(report: Report) -> Bool {
  report.is_flagged and report.review.verdict == :pending and report.standing != :superseded
}

// Whether `new` only says again what this report says, from the same person and before any verdict,
// while the report is current or on the flagged list.
pub spec fn is_exact_repeat(new: Filing, earlier: Report) -> Bool {
  may_supersede(new, earlier)
    and earlier.review.verdict == :pending
    and (earlier.standing == :current or is_on_flagged_list(earlier))
    and earlier.filing.filed_by == new.filed_by
    and earlier.filing.levels.integrated_tenths == new.levels.integrated_tenths
    and earlier.filing.levels.range_tenths == new.levels.range_tenths
    and earlier.filing.levels.true_peak_tenths == new.levels.true_peak_tenths
}

// Whether the report is current, isn't accepted, and has no flag that's waiting for a reviewer.
pub spec fn is_plain_to_correct(earlier: Report) -> Bool {
  earlier.standing == :current
    and earlier.review.verdict != :accepted
    and (not earlier.is_flagged or earlier.review.verdict != :pending)
}

pub spec fn is_current_for(spec_version: Str, report: Report) -> Bool {
  report.standing == :current and report.filing.spec_version == spec_version
}

// No two reports are current for one spec version, and a new report never has two to supersede.
pub fn History.is_valid(self) -> Bool {
  @reports.all(
    (id, report) => report.standing == :superseded or @reports.all((other_id, other) => {
      other_id == id
        or other.standing == :superseded
        or other.filing.spec_version != report.filing.spec_version
        or (other.filing.duration_ms != report.filing.duration_ms
          and (other.standing != :current or report.standing != :current))
    })
  )
}

// Returns the id of the report that `filing` would supersede.
fn History.predecessor_of(self, filing: Filing) -> Int? {
  claim if result is some(id) { @reports.has(id) and may_supersede(filing, @reports[id]) }
  claim every _, report in @reports {
    if result is none { not may_supersede(filing, report) }
  }

  for id, report in @reports {
    if report.standing != :superseded and report.filing.measures_same_as(filing) { return id }
  }

  none
}

fn History.current_for(self, spec_version: Str) -> Int? {
  claim if result is some(id) {
    @reports.has(id) and is_current_for(spec_version, @reports[id])
  }

  claim every _, report in @reports {
    if result is none { not is_current_for(spec_version, report) }
  }

  for id, report in @reports {
    if report.standing == :current and report.filing.spec_version == spec_version { return id }
  }

  none
}

// Adds a report under `id`, judged by `limits`, which are those of its spec version.
fn History.file(edit self, id: Int, filing: Filing, limits: Limits) {
  require not @reports.has(id)
  claim fails == ((old @reports).size >= max_reports)
  claim if succeeds and (old self).is_valid() { @is_valid() }

  // ## What's filed

  // It's kept as it was filed, and passes exactly when it's within the limits.
  claim if succeeds {
    @reports[id].filing == filing
      and @reports[id].standing != :superseded
      and @reports[id].passes == loudness.is_within(filing.levels, limits)
  }

  // It starts without a verdict, so it can't inherit an acceptance.
  claim if succeeds { @reports[id].review.verdict == :pending }

  // ## Standing

  // It supersedes the report that has its spec version and duration, and leaves all others alone.
  claim every earlier_id, earlier in old @reports {
    if succeeds and (old self).is_valid() {
      if may_supersede(filing, earlier) {
        @reports[earlier_id] == Report { ..earlier, standing: :superseded }
          and @reports[id].supersedes == earlier_id
          and @reports[id].standing == earlier.standing
      } else {
        @reports[earlier_id] == earlier and @reports[id].supersedes != earlier_id
      }
    }
  }

  // If it supersedes nothing, it's current unless its spec version has a current report already.
  claim if succeeds and @reports[id].supersedes is none {
    (@reports[id].standing == :set_aside)
      == (old @reports).any((_, earlier) => is_current_for(filing.spec_version, earlier))
  }

  // ## When it's flagged

  // A resubmission that supersedes nothing is flagged. An episode's first report isn't.
  claim if succeeds and not (old @reports).any((_, earlier) => may_supersede(filing, earlier)) {
    @reports[id].supersedes is none and @reports[id].is_flagged == ((old @reports).size > 0)
  }

  // One that supersedes is flagged only if the earlier report was set aside, was accepted or had a
  // flag waiting. So a plain correction never is.
  claim every _, earlier in old @reports {
    if succeeds and (old self).is_valid() and may_supersede(filing, earlier) {
      @reports[id].is_flagged == not is_plain_to_correct(earlier)
    }
  }

  // ## What a reviewer never misses
  // The two claims above don't say all of these, which hold even of a history that isn't valid, and
  // would catch a slip in `is_plain_to_correct`.

  // No filing hides a flag from the reviewer.
  claim every earlier_id, earlier in old @reports {
    if succeeds
        and earlier.is_flagged
        and earlier.review.verdict == :pending
        and @reports[id].supersedes == earlier_id {
      @reports[id].is_flagged
    }
  }

  // A new report is never set aside without a flag.
  claim if succeeds and @reports[id].standing != :current { @reports[id].is_flagged }

  if @reports.size >= max_reports {
    fail error.conflict("This episode has {max_reports} reports already.", code: "too_many_reports")
  }

  supersedes = @predecessor_of(filing)
  var standing = Standing.current, is_flagged = @reports.size > 0
  if supersedes is some(earlier_id) {
    edit earlier = @reports[earlier_id]
    standing = earlier.standing

    is_flagged = earlier.standing == :set_aside or match earlier.review.verdict {
      :pending => earlier.is_flagged  // Filing again mustn't take it off the reviewer's list.
      :accepted => true  // The reviewer still believes that the episode is good to air.
      :returned => false
    }

    earlier.standing = :superseded
  } else if @current_for(filing.spec_version) is not none {
    standing = :set_aside
  }

  @reports[id] = Report {
    filing,
    passes: limits.allow(filing.levels),
    supersedes,
    is_flagged,
    standing,
  }
}

// Whether `filing`, which would supersede this report, needn't be filed. A report that's set aside
// with no flag is in front of nobody, so sending it again is how a mixer goes back to its cut.
fn Report.is_repeated_by(self, filing: Filing) -> Bool {
  claim if may_supersede(filing, self) { result == is_exact_repeat(filing, self) }

  if @filing != filing or @review.verdict != :pending { return false }

  // It has no verdict and isn't superseded, so its flag alone puts it on the flagged list.
  @standing == :current or @is_flagged
}

// Files a report under `id`, unless it's an exact repeat of one that's here. Returns the id that it
// has in either case.
pub fn History.submit(edit self, id: Int, filing: Filing, limits: Limits) -> Int {
  require not @reports.has(id)

  // What a mixer sends never goes unseen. It's then current, or a reviewer is asked about it.
  claim if succeeds {
    @reports.get(result) is some(sent)
      and sent.filing == filing
      and (sent.standing == :current or is_on_flagged_list(sent))
  }

  // Sending a report again unchanged, while it's current or on the flagged list, never changes the
  // history, and isn't refused when it's full.
  claim every earlier_id, earlier in old @reports {
    if (old self).is_valid()
        and earlier.filing == filing
        and earlier.review.verdict == :pending
        and (earlier.standing == :current or is_on_flagged_list(earlier)) {
      succeeds and result == earlier_id and identical(self, old self)
    }
  }

  // Nothing else is taken for a repeat. It's filed, if there's room.
  claim if not (old @reports).any((_, earlier) => is_exact_repeat(filing, earlier)) {
    if (old @reports).size >= max_reports {
      fails
    } else {
      succeeds and result == id and @reports[id].filing == filing
    }
  }

  if @predecessor_of(filing) is some(earlier_id) and @reports[earlier_id].is_repeated_by(filing) {
    return earlier_id
  }

  @file(id, filing, limits)
  id
}

// Records a reviewer's verdict. Accepting a report that was set aside makes it the current one for
// its spec version, and sets aside the one that was. Accepting one that fails is a waiver, and
// needs a note.
pub fn History.decide(edit self, id: Int, review: Review) {
  require @reports.has(id) and review.verdict != :pending

  // A verdict is only refused if the report has one already or has been superseded, or if it's a
  // waiver with no note.
  claim fails
    == ((old @reports)[id].standing == :superseded
      or (old @reports)[id].review.verdict != :pending
      or (review.verdict == :accepted and not (old @reports)[id].passes and review.note is none))
  claim if fails { identical(self, old self) }
  claim if succeeds and (old self).is_valid() { @is_valid() }
  claim if succeeds { @reports[id].review == review }
  claim if succeeds and review.verdict == :accepted { @reports[id].standing == :current }

  // No other report gets a verdict, which would take it off the reviewer's list unseen.
  claim every other_id, other in old @reports {
    if other_id != id { @reports[other_id].review == other.review }
  }

  // Returning a report moves nothing, and accepting one leaves other spec versions alone.
  claim every other_id, other in old @reports {
    if review.verdict == :returned
        or other.filing.spec_version != (old @reports)[id].filing.spec_version {
      @reports[other_id].standing == other.standing
    }
  }

  if @reports[id].standing == :superseded {
    fail error.conflict("A newer report has superseded this one.", code: "superseded")
  }

  if @reports[id].review.verdict != :pending {
    fail error.conflict("This report has been reviewed already.", code: "already_reviewed")
  }

  if review.verdict == :accepted {
    if not @reports[id].passes {
      _ = error.check_field("note", review.note, "is needed to accept a failing report")
    }

    if @current_for(@reports[id].filing.spec_version) is some(current_id) {
      @reports[current_id].standing = :set_aside
    }

    @reports[id].standing = :current
  }

  @reports[id].review = review
}
