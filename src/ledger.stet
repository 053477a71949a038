// The one way to change an episode's reports. Its claims are proved for every change that the
// program passes, so a new route that could break one stops the release.
import error
import sql { Row }
import server/db { Tx }
import server/db_group
import ./history {
  History, Report, Review, is_current_for, is_exact_repeat, is_plain_to_correct, may_supersede,
}
import ./loudness
import ./specs { Published }

// An episode and its reports, which are locked together.
data Delivery { episode: EpisodeRow = EpisodeRow {}, history: History = History {} }

// The episode's row only has to be there, so none of its columns is read.
data EpisodeRow is Row {}

fn Delivery.tables(edit self, edit tables: db_group.Tables) {
  tables.required_row("episode (house_id, id)", edit @episode)
  tables.rows("report (house_id, episode_id, id)", edit @history.reports)
}

fn Delivery.is_valid(self) -> Bool { @history.is_valid() }

fn keep_rules<T: Owned>(
  edit history: History,
  filed_under: Published?,
  change: pure fn(edit History, Published?) -> T fails error.Error,
) -> T {
  // ## What's kept

  claim if succeeds and (old history).is_valid() { history.is_valid() }

  // No report is lost or rewritten.
  claim every id, earlier in old history.reports {
    if succeeds {
      history.reports.get(id) is some(kept)
        and kept.filing == earlier.filing
        and kept.passes == earlier.passes
        and kept.supersedes == earlier.supersedes
        and kept.is_flagged == earlier.is_flagged
        and (earlier.standing != :superseded or kept == earlier)
    }
  }

  // ## Filing

  // A change adds one report at most, so the claims below need only compare it with the old ones.
  claim every id, _ in history.reports {
    every other_id, _ in history.reports {
      if succeeds
          and not (old history).reports.has(id)
          and not (old history).reports.has(other_id) {
        id == other_id
      }
    }
  }

  // A new report passes exactly when it's within the limits of the spec version that it names.
  claim every id, new in history.reports {
    if succeeds and not (old history).reports.has(id) {
      filed_under is some(published)
        and new.filing.spec_version == published.version
        and new.passes == loudness.is_within(new.filing.levels, published.limits)
    }
  }

  // A new report supersedes the one that has its spec version and duration, and takes its standing.
  // It's then flagged unless it's a plain correction. It leaves every other report alone.
  claim every id, new in history.reports {
    every earlier_id, earlier in old history.reports {
      if succeeds and (old history).is_valid() and not (old history).reports.has(id) {
        if may_supersede(new.filing, earlier) {
          history.reports[earlier_id] == Report { ..earlier, standing: :superseded }
            and new.supersedes == earlier_id
            and new.standing == earlier.standing
            and new.is_flagged == not is_plain_to_correct(earlier)
        } else {
          history.reports[earlier_id] == earlier
        }
      }
    }
  }

  // Any other resubmission is flagged, and is current only if its spec version had no current
  // report. An episode's first report isn't flagged.
  claim every id, new in history.reports {
    if succeeds
        and not (old history).reports.has(id)
        and not (old history).reports.any((_, earlier) => may_supersede(new.filing, earlier)) {
      new.supersedes is none
        and new.is_flagged == ((old history).reports.size > 0)
        and new.standing
          == if (old history).reports.any(
            (_, earlier) => is_current_for(new.filing.spec_version, earlier)
          ) {
            :set_aside
          } else {
            :current
          }
    }
  }

  // An exact repeat never takes up room in an episode.
  claim every id, new in history.reports {
    every _, earlier in old history.reports {
      if succeeds and (old history).is_valid() and not (old history).reports.has(id) {
        not is_exact_repeat(new.filing, earlier)
      }
    }
  }

  // An acceptance is never lost unseen. Whatever takes that report's place waits for a reviewer.
  claim every id, earlier in old history.reports {
    if succeeds
        and earlier.review.verdict == :accepted
        and earlier.standing != :superseded
        and history.reports[id].standing == :superseded {
      history.reports.any(
        (_, new) => new.supersedes == id
          and new.is_flagged
          and new.review.verdict == :pending
          and new.standing != :superseded
      )
    }
  }

  // ## Verdicts

  // Nobody files a report that has its verdict already.
  claim every id, new in history.reports {
    if succeeds and not (old history).reports.has(id) { new.review == Review {} }
  }

  // A change gives one verdict at most, so no report is judged along with another.
  claim every id, earlier in old history.reports {
    every other_id, other in old history.reports {
      if succeeds and id != other_id {
        history.reports[id].review == earlier.review
          or history.reports[other_id].review == other.review
      }
    }
  }

  // A verdict is final.
  claim every id, earlier in old history.reports {
    if succeeds and earlier.review.verdict != :pending {
      history.reports[id].review == earlier.review
    }
  }

  // A failing report is never accepted without a reason. One that already was stays so.
  claim every id, earlier in old history.reports {
    if succeeds
        and not earlier.passes
        and earlier.review.verdict != :accepted
        and history.reports[id].review.verdict == :accepted {
      history.reports[id].review.note is not none
    }
  }

  // ## Standing

  // There's at most one current report for each spec version.
  claim every id, report in history.reports {
    every other_id, other in history.reports {
      if succeeds
          and (old history).is_valid()
          and report.standing == :current
          and other.standing == :current {
        id == other_id or report.filing.spec_version != other.filing.spec_version
      }
    }
  }

  // A report is only superseded by a new one that has its spec version and its duration.
  claim every id, earlier in old history.reports {
    if succeeds
        and earlier.standing != :superseded
        and history.reports[id].standing == :superseded {
      history.reports.any(
        (new_id, new) => not (old history).reports.has(new_id)
          and new.supersedes == id
          and new.filing.spec_version == earlier.filing.spec_version
          and new.filing.duration_ms == earlier.filing.duration_ms
      )
    }
  }

  // A current report only gives way to another cut when that one is accepted.
  claim every id, earlier in old history.reports {
    if succeeds and earlier.standing == :current and history.reports[id].standing == :set_aside {
      any other_id, other in old history.reports {
        other.review.verdict == :pending
          and history.reports[other_id].review.verdict == :accepted
          and is_current_for(earlier.filing.spec_version, history.reports[other_id])
      }
    }
  }

  // And a report that's set aside only becomes current by being accepted.
  claim every id, earlier in old history.reports {
    if succeeds and earlier.standing == :set_aside and history.reports[id].standing == :current {
      earlier.review.verdict == :pending and history.reports[id].review.verdict == :accepted
    }
  }

  change(edit history, filed_under)
}

// Returns what `change` does, or fails with 404 if the key reaches no episode. A change that files
// a report names its spec version in `filed_under`, and has to use the one that it's handed back,
// which is the one in the claims.
pub fn update<T: Owned>(
  edit tx: Tx,
  key: db_group.Key,
  filed_under: Published?,
  change: pure fn(edit History, Published?) -> T fails error.Error,
) -> T {
  (answer, _) = db_group.update(
    edit tx,
    key,
    Delivery {},
    Delivery.tables,
    Delivery.is_valid,
    delivery => { keep_rules(edit delivery.history, filed_under, change) },
  )

  answer
}

// If another report for the episode is saved first, the transaction is run again and gets a higher
// id. So an episode's ids are in the order that its reports were filed.
pub fn next_report_id(edit tx: Tx) -> Int { db_group.next_id(edit tx, "report (id)") }
