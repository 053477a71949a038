import server/scenarios { Reply }
import ./scenes { add_episode, add_house, add_person, mix, with_portal }

with scenarios

// The rows of a sheet, with | between cells, and without the time of day.
fn rows_in(sheet: Reply) -> List<Text> {
  csv.rows(sheet.body, ',').map(
    row => row
      .map(cell => if cell.starts_with("2027-") { cell.first_bytes(10) } else { cell[..] })
      .join("|")
  )
}

test "the sheet has each of a season's reports, by episode, and no other season's" {
  with_portal((portal, episode) => {
    leith = add_house(portal.admin, "Leith Post")
    cy = add_person(portal.admin, "cy", leith)
    for season_id in [portal.harbor.id, scenes.add_season(portal.admin, "Other")] {
      pilot = add_episode(portal.admin, season_id, 0, leith, "Pilot").int_at("id")
      for range in [79, 80] {
        _ = cy.post("/episodes/{pilot}/reports", mix("web", 500, range: range, peak: -5))
      }
    }

    for duration_ms in [1000, 2000] { _ = episode.file(mix("tv", duration_ms)) }

    _ = cy.post("/episodes/2/reports", mix("web", 500, loudness: -185, peak: -10))
    _ = portal.rae.post("/reports/6/return", `{"note":"Wrong cut, \"web\"\nTry again"}`)

    sheet = portal.harbor.get("reports.csv")
    expect sheet.header("content-type") == "text/csv; charset=utf-8"
    expect sheet.body.starts_with("\u{feff}")
    expect rows_in(sheet) == [
      "episode|title|post_house|report_id|spec_version|duration_ms|integrated_lufs|range_lu|true_peak_dbtp|passes|standing|supersedes|flagged|filed_by|filed_at|verdict|note|reviewed_by|reviewed_at",
      "0|Pilot|Leith Post|1|web|500|-18.0|7.9|-0.5|no|superseded||no|cy|2027-03-01|pending|||",
      "0|Pilot|Leith Post|2|web|500|-18.0|8.0|-0.5|no|superseded|1|no|cy|2027-03-01|pending|||",
      "0|Pilot|Leith Post|7|web|500|-18.5|8.0|-1.0|yes|current|2|no|cy|2027-03-01|pending|||",
      "1|Low Tide|Soho Sound|5|tv|1000|-23.0|8.0|-2.0|yes|current||no|ann|2027-03-01|pending|||",
      "1|Low Tide|Soho Sound|6|tv|2000|-23.0|8.0|-2.0|yes|set_aside||yes|ann|2027-03-01|returned|Wrong cut, \"web\"\nTry again|rae|2027-03-01",
    ]
  })
}

test "a title can't run as a formula" {
  with_portal((portal, _) => {
    id = add_episode(portal.admin, portal.harbor.id, 2, portal.house_id, "=1+1").int_at("id")
    _ = portal.ann.post("/episodes/{id}/reports", mix())
    expect rows_in(portal.harbor.get("reports.csv"))[1].starts_with("2|'=1+1|")
  })
}

test "only the broadcaster downloads a sheet, and an empty season's has just its headings" {
  with_portal((portal, _) => {
    path = portal.harbor.path("reports.csv")
    expect rows_in(portal.rae.get(path)).size == 1
    expect portal.ann.get(path).status() == 403
    expect portal.rae.get("/seasons/99/reports.csv").status() == 404
  })
}

test "the sheet is an attachment that's named for its season" {
  with_portal((portal, _) => {
    expect portal.harbor.get("reports.csv").header("content-disposition")
      == `attachment; filename="season-1-loudness.csv"; filename*=UTF-8''season-1-loudness.csv`
  })
}
