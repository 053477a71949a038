// A season's reports as a spreadsheet.
import csv
import error
import sql { Row }
import server/db
import server/http { Request }
import server/verbs { Verbs }
import ./access { Reviewer, Season }
import ./reports { ReportView }
import ./spreadsheet { Column, Line }

pub fn add_routes(edit router: http.Router<Text>) {
  router.read("GET /seasons/:id/reports.csv", download)
}

const columns: List<Column> = [
  :episode,
  :title,
  :post_house,
  :report_id,
  :spec_version,
  :duration_ms,
  :integrated_lufs,
  :range_lu,
  :true_peak_dbtp,
  :passes,
  :standing,
  :supersedes,
  :flagged,
  :filed_by,
  :filed_at,
  :verdict,
  :note,
  :reviewed_by,
  :reviewed_at,
]

data Entry is Row { episode_number: Int, title: Text, post_house: Text, report: ReportView }

fn entries_of(reviewer: Reviewer, season_id: Int) -> sql.Statement<Entry> {
  viewer = reviewer.viewer()
  """
    select episode.number as episode_number, episode.title, house.name as post_house, report.*
    from {reports.visible_to(viewer)} report
    join {viewer.episodes()} on episode.id = report.episode_id
    join {reviewer.post_houses()} house on house.id = episode.house_id
    where episode.season_id = {season_id}
    order by episode.number, report.id
    """
}

fn line_of(entry: Entry) -> Line {
  Line {
    episode_number: entry.episode_number,
    title: entry.title,
    post_house: entry.post_house,
    spec_version: entry.report.spec_version,
    report: entry.report,
  }
}

fn download(reviewer: Reviewer, request: Request, id: Int) -> http.Response {
  spreadsheet.download(reviewer, request, "season-{id}-loudness.csv", columns, sheet => {
    _ = error.found(db.find<Season>(reviewer.viewer().seasons(), id))

    // The batches come from one snapshot, and only the sheet's text is kept in memory.
    db.each_batch(entries_of(reviewer, id), (batch: List<Entry>) => {
      for entry in batch { sheet.write_row(line_of(entry).cells(columns)) }
    })
  })
}
