// Mixers file reports, and each episode's history is read back.
import error
import json { Json }
import sql { Row }
import server/db { Page, Tx }
import server/http { Request, Response }
import server/members_sql
import server/row_ids { Id }
import server/verbs { Verbs }
import ./access { Mixer, Reports, Viewer }
import ./history { DurationMs, Filing, Standing, Verdict }
import ./inputs { Paging }
import ./ledger
import ./loudness { Level, Levels, Spread }
import ./specs

// A report that's sent again with the same idempotency-key header is only filed once.
pub fn add_routes(edit router: http.Router<Text>) {
  router.change("POST /episodes/:id/reports", file_report)
  router.read("GET /episodes/:id/reports", list_history)
  router.read("GET /reports/:id", show_report)
}

pub data ReportView is Row {
  id: Id<Reports>,
  episode_id: Int,
  spec_version: Text,
  duration_ms: Int,
  integrated_tenths: Int,
  range_tenths: Int,
  true_peak_tenths: Int,
  passes: Bool,
  standing: Standing,
  supersedes: Int?,
  is_flagged: Bool,
  filed_by: Text,
  filed_at: Moment,
  verdict: Verdict,
  note: Text?,
  reviewed_by: Text?,
  reviewed_at: Moment?,
}

pub ReportView is Json { writes_null = true }

// The reports that `viewer` may see, with people's names in place of their ids.
pub fn visible_to(viewer: Viewer) -> sql.Rows<ReportView> {
  """
    select report.id, episode_id, spec_version, duration_ms, integrated_tenths, range_tenths,
      true_peak_tenths, passes, standing, supersedes, is_flagged, filer.name as filed_by, filed_at,
      verdict, note, reviewer.name as reviewed_by, reviewed_at
    from {viewer.reports()}
    join {members_sql.member_names()} filer on filer.id = report.filed_by
    left join {members_sql.member_names()} reviewer on reviewer.id = report.reviewed_by
    """
}

pub fn find(viewer: Viewer, edit tx: Tx, id: Int) -> ReportView {
  error.found(tx.find<ReportView>(visible_to(viewer), id))
}

fn show_report(viewer: Viewer, request: Request, id: Int) -> ReportView {
  viewer.while_signed_in(request, () => db.snapshot(tx => find(viewer, edit tx, id)))
}

// Oldest first.
fn list_history(viewer: Viewer, request: Request, id: Int, paging: Paging) -> Page<ReportView> {
  viewer.while_signed_in(request, () => db.snapshot(tx => {
    _ = error.found(tx.one<Int>("select id from {viewer.episodes()} where id = {id}"))
    tx.page<ReportView>(visible_to(viewer).where("episode_id = {id}"), "id", paging.page())
  }))
}

data NewReport is Json {
  spec_version: Text,
  duration_ms: DurationMs,
  integrated_tenths: Level,
  range_tenths: Spread,
  true_peak_tenths: Level,
}

// An exact repeat gets the report that's already there.
type Submitted = filed(ReportView) | repeated(ReportView)

Submitted is http.Reply {
  fn respond(take self) -> Response {
    match self {
      :filed(report) => http.json(201, json.encode(report))
      :repeated(report) => http.json(200, json.encode(report))
    }
  }
}

fn file_report(
  mixer: Mixer,
  edit tx: Tx,
  id: Int,
  new: NewReport,
  body: http.Later<json.Doc>,
) -> Submitted {
  inputs.refuse_decimal_levels(body)
  published = error.check_field(
    "spec_version",
    specs.find(edit tx, new.spec_version),
    "names no published spec",
  )

  levels = Levels {
    integrated_tenths: new.integrated_tenths,
    range_tenths: new.range_tenths,
    true_peak_tenths: new.true_peak_tenths,
  }

  new_id = ledger.next_report_id(edit tx)
  report_id = ledger.update(edit tx, mixer.episode_key(id), published, (history, filed_under) => {
    under = filed_under else panic("the ledger hands back the version that it was given")
    filing = Filing {
      spec_version: under.version,
      duration_ms: new.duration_ms,
      levels,
      filed_by: mixer.id(),
    }

    history.submit(new_id, filing, under.limits)
  })

  report = find(mixer.viewer(), edit tx, report_id)
  if report_id == new_id { :filed(report) } else { :repeated(report) }
}
