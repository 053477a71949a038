// A season's readiness as a spreadsheet.
import csv
import error
import tasks
import server/db { Tx }
import server/http { Request }
import server/sheets
import server/verbs { Verbs }
import ./access { PostHouse, Reviewer, Season }
import ./readiness { Item, Requirement, batch_size }
import ./report_sheet { decibels, yes_or_no }
import ./seasons { Episode }

pub fn add_routes(edit router: http.Router<Text>) {
  router.read("GET /seasons/:id/readiness.csv", download)
}

// A column that the sheet of reports has too is written in the same format.
table Column      | format: csv.ColumnFormat {
  episode         | :general
  title           | :words
  post_house      | :words
  ready           | :general
  reasons         | :general
  spec_version    | :words
  report_id       | :general
  duration_ms     | :general
  integrated_lufs | :general
  true_peak_dbtp  | :general
  passes          | :general
  verdict         | :general
  note            | :words
}

// Returns none if there's nothing to show.
fn cell(item: Item, post_house: Str, required: read Requirement?, column: Column) -> Text? {
  report = required?.report
  match column {
    :episode => "{item.episode.value.number}"
    :title => item.episode.value.title
    :post_house => post_house
    :ready => yes_or_no(item.ready)
    :reasons => item.reasons.map(reason => reason.name).join(" ")
    :spec_version => (try required).spec_version
    :report_id => "{(try report).id.value}"
    :duration_ms => "{(try report).duration_ms}"
    :integrated_lufs => decibels((try report).integrated_tenths)
    :true_peak_dbtp => decibels((try report).true_peak_tenths)
    :passes => yes_or_no((try report).passes)
    :verdict => (try report).verdict.name
    :note => (try report).note
  }
}

// A row for each required version, or one if nothing is required.
fn write_item(edit sheet: csv.Writer, item: Item, post_house: Str) {
  for at in 0..max(item.required.size, 1) {
    sheet.write_row(
      Column.all.map(column => cell(item, post_house, item.required.get(at), column) else "")
    )
  }
}

fn write_season(edit sheet: csv.Writer, reviewer: Reviewer, edit tx: Tx, id: Int) {
  viewer = reviewer.viewer()
  season = error.found(tx.find<Season>(viewer.seasons(), id))

  // They're sorted once. Postgres may sort the whole season again for each page of it.
  ids = tx.all<Int>("select id from {viewer.episodes()} where season_id = {id} order by number")
  for batch in ids.chunks(batch_size) {
    episodes =
      tx.all<Episode>("select * from {viewer.episodes()} where id = any({batch}) order by number")
    house_ids = episodes.map(episode => episode.house_id)
    houses = Map.of(
      tx.all<PostHouse>("select * from {reviewer.post_houses()} house where id = any({house_ids})"),
      house => (house.id.value, copy house.name),
    )

    for item in readiness.items_for(viewer, edit tx, season, episodes) {
      write_item(edit sheet, item, houses[item.episode.value.house_id])

      // A batch can have 40 MB of notes, which is too much to write without a pause.
      if not tasks.yield_now() { fail error.new(504) }
    }
  }
}

fn sheet_of(reviewer: Reviewer, id: Int) -> csv.Writer {
  var sheet = csv.Writer.for_people(',', Column.all.map(column => column.format))
  for column in Column.all { sheet.write_cell(column.name) }

  sheet.end_row()

  // The batches come from one snapshot, and only the sheet's text is kept in memory.
  db.long_snapshot(edit sheet, (tx, out) => write_season(edit out, reviewer, edit tx, id))
  sheet
}

fn download(reviewer: Reviewer, request: Request, id: Int) -> http.Response {
  sheet = reviewer.viewer().while_signed_in(request, () => sheet_of(reviewer, id))
  sheets.download("season-{id}-readiness.csv", sheet)
}
