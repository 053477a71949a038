// What a season's two spreadsheets share. Each chooses its columns and finds its lines, and a
// column is written the same way in both.
import csv
import error
import server/http { Request }
import server/sheets
import ./access { Reviewer }
import ./readiness { Item }
import ./reports { ReportView }

// People's own text is `:words`, so that a spreadsheet doesn't take a title such as 3-4 for a date.
pub table Column  | format: csv.ColumnFormat {
  episode         | :general
  title           | :words
  post_house      | :words
  ready           | :general
  reasons         | :general
  report_id       | :general
  spec_version    | :words
  duration_ms     | :general
  integrated_lufs | :general
  range_lu        | :general
  true_peak_dbtp  | :general
  passes          | :general
  standing        | :general
  supersedes      | :general
  flagged         | :general
  filed_by        | :words
  filed_at        | :general
  verdict         | :general
  note            | :words
  reviewed_by     | :words
  reviewed_at     | :general
}

// What one row is about. The cells of a part that it lacks are left blank.
pub data Line {
  episode_number: Int,
  title: Str,
  post_house: Str,
  spec_version: Str?,
  report: read ReportView?,
  readiness: read Item? = none,
}

type Decibels = Decimal(1)

fn decibels(tenths: Int) -> Text { Decibels.units(tenths).text() }

fn yes_or_no(is_so: Bool) -> Text {
  if is_so { "yes" } else { "no" }
}

fn Line.cell(self, column: Column) -> Text? {
  match column {
    :episode => "{@episode_number}"
    :title => @title
    :post_house => @post_house
    :ready => yes_or_no((try @readiness).ready)
    :reasons => (try @readiness).reasons.map(reason => reason.name).join(" ")
    :report_id => "{(try @report).id.value}"
    :spec_version => @spec_version
    :duration_ms => "{(try @report).duration_ms}"
    :integrated_lufs => decibels((try @report).integrated_tenths)
    :range_lu => decibels((try @report).range_tenths)
    :true_peak_dbtp => decibels((try @report).true_peak_tenths)
    :passes => yes_or_no((try @report).passes)
    :standing => (try @report).standing.name
    :supersedes => "{try (try @report).supersedes}"
    :flagged => yes_or_no((try @report).is_flagged)
    :filed_by => (try @report).filed_by
    :filed_at => "{(try @report).filed_at}"
    :verdict => (try @report).verdict.name
    :note => (try @report).note
    :reviewed_by => (try @report).reviewed_by
    :reviewed_at => "{try (try @report).reviewed_at}"
  }
}

pub fn Line.cells(self, columns: [Column]) -> List<Text> {
  columns.map(column => @cell(column) else "")
}

// Replies with a file that has these headings, and then the rows that `write_rows` adds.
pub fn download(
  reviewer: Reviewer,
  request: Request,
  file_name: Str,
  columns: [Column],
  write_rows: fn(edit csv.Writer) fails error.Error,
) -> http.Response {
  var sheet = csv.Writer.for_people(',', columns.map(column => column.format))
  for column in columns { sheet.write_cell(column.name) }

  sheet.end_row()
  reviewer.viewer().while_signed_in(request, () => write_rows(edit sheet))
  sheets.download(file_name, sheet)
}
