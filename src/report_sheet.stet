// A season's reports as a spreadsheet.
import csv
import error
import sql { Row }
import server/db
import server/http { Request }
import server/sheets
import server/verbs { Verbs }
import ./access { Reviewer, Season }
import ./reports { ReportView }

pub fn add_routes(edit router: http.Router<Text>) {
  router.read("GET /seasons/:id/reports.csv", download)
}

data Line is Row { episode_number: Int, title: Text, post_house: Text, report: ReportView }

fn lines_of(reviewer: Reviewer, season_id: Int) -> sql.Statement<Line> {
  viewer = reviewer.viewer()
  """
    select episode.number as episode_number, episode.title, house.name as post_house, report.*
    from {reports.visible_to(viewer)} report
    join {viewer.episodes()} on episode.id = report.episode_id
    join {reviewer.post_houses()} house on house.id = episode.house_id
    where episode.season_id = {season_id}
    order by episode.number, report.id
    """
}

type Decibels = Decimal(1)

pub fn decibels(tenths: Int) -> Text { Decibels.units(tenths).text() }

pub fn yes_or_no(is_so: Bool) -> Text {
  if is_so { "yes" } else { "no" }
}

// People's own text is `:words`, so that a spreadsheet doesn't take a title such as 3-4 for a date.
table Column      | format: csv.ColumnFormat {
  episode         | :general
  title           | :words
  post_house      | :words
  report_id       | :general
  spec_version    | :words
  duration_ms     | :general
  integrated_lufs | :general
  range_lu        | :general
  true_peak_dbtp  | :general
  passes          | :general
  standing        | :general
  supersedes      | :general
  flagged         | :general
  filed_by        | :words
  filed_at        | :general
  verdict         | :general
  note            | :words
  reviewed_by     | :words
  reviewed_at     | :general
}

fn Line.cell(self, column: Column) -> Text {
  match column {
    :episode => "{@episode_number}"
    :title => @title
    :post_house => @post_house
    :report_id => "{@report.id.value}"
    :spec_version => @report.spec_version
    :duration_ms => "{@report.duration_ms}"
    :integrated_lufs => decibels(@report.integrated_tenths)
    :range_lu => decibels(@report.range_tenths)
    :true_peak_dbtp => decibels(@report.true_peak_tenths)
    :passes => yes_or_no(@report.passes)
    :standing => @report.standing.name
    :supersedes => @report.supersedes.map(id => "{id}") else ""
    :flagged => yes_or_no(@report.is_flagged)
    :filed_by => @report.filed_by
    :filed_at => "{@report.filed_at}"
    :verdict => @report.verdict.name
    :note => @report.note else ""
    :reviewed_by => @report.reviewed_by else ""
    :reviewed_at => @report.reviewed_at.map(at => "{at}") else ""
  }
}

fn sheet_of(reviewer: Reviewer, id: Int) -> csv.Writer {
  _ = error.found(db.find<Season>(reviewer.viewer().seasons(), id))
  var sheet = csv.Writer.for_people(',', Column.all.map(column => column.format))
  for column in Column.all { sheet.write_cell(column.name) }

  sheet.end_row()

  // The batches come from one snapshot, and only the sheet's text is kept in memory.
  db.each_batch(lines_of(reviewer, id), (batch: List<Line>) => {
    for line in batch { sheet.write_row(Column.all.map(column => line.cell(column))) }
  })

  sheet
}

fn download(reviewer: Reviewer, request: Request, id: Int) -> http.Response {
  sheet = reviewer.viewer().while_signed_in(request, () => sheet_of(reviewer, id))
  sheets.download("season-{id}-loudness.csv", sheet)
}
