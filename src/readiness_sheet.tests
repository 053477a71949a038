import json
import server/scenarios
import ./scenes { TestSeason, mix, recut, with_portal }

with scenarios

// The rows below the headings, with | between cells.
fn TestSeason.rows(self) -> List<Text> {
  csv.rows(@get("readiness.csv").body, ',')[1..].map(row => row.join("|"))
}

test "the sheet has each episode's reasons, beside its current report" {
  with_portal((portal, episode) => {
    portal.deliver_seven(episode)
    expect portal.harbor.rows() == [
      "1|Low Tide|Soho Sound|yes||tv|1|2640000|-23.0|-2.0|yes|accepted|",
      "2|Low Tide|Soho Sound|no|pending|tv|2|2640000|-23.0|-2.0|yes|pending|",
      "3|Low Tide|Soho Sound|no|returned|tv|3|2640000|-23.0|-0.4|no|returned|Peak at 10:02",
      "4|Low Tide|Soho Sound|no|pending flagged|tv|5|2640000|-21.0|-2.0|no|pending|",
      "5|Low Tide|Soho Sound|yes||tv|6|2640000|-23.0|-0.9|no|accepted|A concert",
      "6|Low Tide|Soho Sound|no|missing|tv|||||||",
      "7|Low Tide|Soho Sound|no|missing|tv|||||||",
    ]
  })
}

test "an episode has a row for each required version, in order, or one if there's none" {
  with_portal((portal, episode) => {
    leeds = scenes.add_house(portal.admin, "Leeds")
    expect scenes.add_episode(portal.admin, portal.harbor.id, 0, leeds, "Pilot").status() == 201
    for report in [mix(), mix("web", recut), mix("web")] { _ = portal.accept(episode.file(report)) }

    portal.harbor.require_specs(["tv", "web"])
    rows = portal.harbor.rows()
    expect rows == [
      "0|Pilot|Leeds|no|missing|tv|||||||",
      "0|Pilot|Leeds|no|missing|web|||||||",
      "1|Low Tide|Soho Sound|yes||tv|1|2640000|-23.0|-2.0|yes|accepted|",
      "1|Low Tide|Soho Sound|yes||web|3|2640000|-18.0|-2.0|yes|accepted|",
    ]

    portal.harbor.require_specs(["web", "tv"])
    expect portal.harbor.rows() == [rows[1], rows[0], rows[3], rows[2]]

    portal.harbor.require_specs([])
    expect portal.harbor.rows() == [
      "0|Pilot|Leeds|no|no_requirements||||||||",
      "1|Low Tide|Soho Sound|no|no_requirements||||||||",
    ]
  })
}

test "people's text is written as in the sheet of reports, so none runs as a formula" {
  text = each("=1+1", "3-4")
  with_portal((portal, _) => {
    (admin, season_id) = (portal.admin, scenes.add_season(portal.admin, "Other"))
    house_id = scenes.add_house(admin, text)
    id = scenes.add_episode(admin, season_id, 1, house_id, text).int_at("id")
    expect scenes.publish_spec(admin, text).status() == 201
    expect scenes.require_specs(admin, season_id, [text]).status() == 200
    mixer = scenes.add_person(admin, "cy", house_id)
    filed = mixer.post("/episodes/{id}/reports", mix(text))
    _ = portal.accept(filed, json.object().put("note", text).finish())

    ours = csv.rows(admin.get("/seasons/{season_id}/readiness.csv").body, ',')
    reports = csv.rows(admin.get("/seasons/{season_id}/reports.csv").body, ',')
    expect ours[1].count(each => each == "'{text}") == 4
    for at, heading in ours[0] {
      if heading == "ready" or heading == "reasons" { continue }
      expect ours[1][at] == reports[1][reports[0].find(heading) else panic("both sheets have it")]
    }
  })
}

test "only the broadcaster downloads it, and an empty season's has just its headings" {
  with_portal((portal, episode) => {
    sheet = portal.new_season("New").get("readiness.csv")
    expect sheet.header("content-type") == "text/csv; charset=utf-8"
    expect sheet.body
      == "\u{feff}episode,title,post_house,ready,reasons,spec_version,report_id,"
        + "duration_ms,integrated_lufs,true_peak_dbtp,passes,verdict,note\r\n"
    expect portal.ann.get(portal.harbor.path("readiness.csv")).status() == 403
    expect portal.rae.get("/seasons/99/readiness.csv").status() == 404
  })
}

test "the sheet is an attachment that's named for its season" {
  with_portal((portal, _) => {
    expect portal.harbor.get("readiness.csv").header("content-disposition")
      == `attachment; filename="season-1-readiness.csv"; filename*=UTF-8''season-1-readiness.csv`
  })
}
