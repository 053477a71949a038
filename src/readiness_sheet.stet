// A season's readiness as a spreadsheet.
import csv
import error
import tasks
import server/db { Tx }
import server/http { Request }
import server/verbs { Verbs }
import ./access { PostHouse, Reviewer, Season }
import ./readiness { Item, Requirement, batch_size }
import ./seasons { Episode }
import ./spreadsheet { Column, Line }

pub fn add_routes(edit router: http.Router<Text>) {
  router.read("GET /seasons/:id/readiness.csv", download)
}

const columns: List<Column> = [
  :episode,
  :title,
  :post_house,
  :ready,
  :reasons,
  :spec_version,
  :report_id,
  :duration_ms,
  :integrated_lufs,
  :true_peak_dbtp,
  :passes,
  :verdict,
  :note,
]

fn line_of(item: Item, post_house: Str, required: read Requirement?) -> Line {
  Line {
    episode_number: item.episode.value.number,
    title: item.episode.value.title,
    post_house,
    spec_version: required?.spec_version,
    report: required?.report,
    readiness: item,
  }
}

// A row for each required version, or one if nothing is required.
fn write_item(edit sheet: csv.Writer, item: Item, post_house: Str) {
  for at in 0..max(item.required.size, 1) {
    sheet.write_row(line_of(item, post_house, item.required.get(at)).cells(columns))
  }
}

fn write_season(edit sheet: csv.Writer, reviewer: Reviewer, edit tx: Tx, id: Int) {
  viewer = reviewer.viewer()
  season = error.found(tx.find<Season>(viewer.seasons(), id))

  // They're sorted once. Postgres may sort the whole season again for each page of it.
  ids = tx.all<Int>("select id from {viewer.episodes()} where season_id = {id} order by number")
  for batch in ids.chunks(batch_size) {
    episodes =
      tx.all<Episode>("select * from {viewer.episodes()} where id = any({batch}) order by number")
    house_ids = episodes.map(episode => episode.house_id)
    houses = Map.of(
      tx.all<PostHouse>("select * from {reviewer.post_houses()} house where id = any({house_ids})"),
      house => (house.id.value, copy house.name),
    )

    for item in readiness.items_for(viewer, edit tx, season, episodes) {
      write_item(edit sheet, item, houses[item.episode.value.house_id])

      // A batch can have 40 MB of notes, which is too much to write without a pause.
      if not tasks.yield_now() { fail error.new(504) }
    }
  }
}

fn download(reviewer: Reviewer, request: Request, id: Int) -> http.Response {
  spreadsheet.download(reviewer, request, "season-{id}-readiness.csv", columns, sheet => {
    // The batches come from one snapshot, and only the sheet's text is kept in memory.
    db.long_snapshot(edit sheet, (tx, out) => write_season(edit out, reviewer, edit tx, id))
  })
}
