// Reviewers see what's flagged, and accept or return reports.
import json { Json }
import sql
import server/db { Page, Tx }
import server/http { Request }
import server/row
import server/verbs { Verbs }
import ./access { Reviewer, Viewer }
import ./history { Review, Verdict }
import ./inputs { Paging }
import ./ledger
import ./reports { ReportView }

pub fn add_routes(edit router: http.Router<Text>) {
  router.read("GET /flagged-reports", list_flagged)
  router.change("POST /reports/:id/accept", accept_report)
  router.change("POST /reports/:id/return", return_report)
}

// The flagged reports that are waiting for a verdict.
pub fn waiting(viewer: Viewer) -> sql.Rows<ReportView> {
  reports.visible_to(viewer)
    .where("is_flagged and verdict = 'pending' and standing <> 'superseded'")
}

// Oldest first.
fn list_flagged(reviewer: Reviewer, request: Request, paging: Paging) -> Page<ReportView> {
  viewer = reviewer.viewer()
  viewer.while_signed_in(request, () => db.page<ReportView>(waiting(viewer), "id", paging.page()))
}

type Note = Text where not it.is_blank() and it.char_count() <= 2_000
data Remarks is Json { note: Note? }

fn accept_report(reviewer: Reviewer, edit tx: Tx, id: Int, remarks: Remarks) -> ReportView {
  decide(reviewer, edit tx, id, :accepted, remarks)
}

fn return_report(reviewer: Reviewer, edit tx: Tx, id: Int, remarks: Remarks) -> ReportView {
  decide(reviewer, edit tx, id, :returned, remarks)
}

fn decide(
  reviewer: Reviewer,
  edit tx: Tx,
  id: Int,
  verdict: Verdict,
  remarks: Remarks,
) -> ReportView {
  now = row.required(tx.one<Moment>("select now()"))
  review = Review { verdict, note: remarks.note, reviewed_by: reviewer.id(), reviewed_at: now }
  key = reviewer.key_of_episode_with(edit tx, id)
  ledger.update(edit tx, key, none, (history, _) => history.decide(id, review))
  reports.find(reviewer.viewer(), edit tx, id)
}
