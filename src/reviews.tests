import server/scenarios
import ./scenes { mix, outcome_of, with_portal }

with scenarios

test "a returned report is corrected, and the correction is accepted" {
  with_portal((portal, episode) => {
    first = episode.file(mix(loudness: -200)).int_at("id")
    expect portal.rae.post("/reports/{first}/return", `{"note":"3 LU too loud"}`).status() == 200
    seen = portal.ann.get("/reports/{first}")
    expect seen.text_at("note") == "3 LU too loud" and seen.text_at("reviewed_by") == "rae"
    expect seen.text_at("reviewed_at").starts_with("2027-03-01T09:")

    second = episode.file(mix()).int_at("id")
    expect portal.rae.post("/reports/{second}/accept", `{}`).status() == 200
    expect episode.column("verdict") == "returned accepted"
    expect episode.column("standing") == "superseded current"
  })
}

test "a flagged report waits for a reviewer, who can make it the current one" {
  with_portal((portal, episode) => {
    ids = episode.file_each([1000, 2000, 2000])
    flagged = portal.rae.get("/flagged-reports")
    expect flagged.int_at("items.size") == 1 and flagged.int_at("items.0.id") == ids[2]

    expect portal.rae.post("/reports/{ids[2]}/accept", `{}`).text_at("standing") == "current"
    expect portal.rae.get("/flagged-reports").int_at("items.size") == 0
    expect episode.column("standing") == "set_aside superseded current"

    // This moves it the other way, to a row that's saved before the one that was current.
    expect portal.rae.post("/reports/{ids[0]}/accept", `{}`).status() == 200
    expect episode.column("standing") == "current superseded set_aside"
  })
}

test "a report that supersedes an accepted one waits for a reviewer, as does its correction" {
  with_portal((portal, episode) => {
    accepted = episode.file(mix())
    _ = portal.accept(accepted)

    loud = episode.file(mix(loudness: -180))
    expect outcome_of(loud) == "201 current failing flagged pending"
    expect loud.int_at("supersedes") == accepted.int_at("id")
    expect portal.flagged_ids() == [loud.int_at("id")]

    corrected = episode.file(mix(loudness: -231))
    expect outcome_of(corrected) == "201 current passing flagged pending"
    expect corrected.int_at("supersedes") == loud.int_at("id")
    expect portal.flagged_ids() == [corrected.int_at("id")]
  })
}

test "a verdict is final, and a superseded report gets none" {
  with_portal((portal, episode) => {
    ids = episode.file_each([1000, 1000])
    (stale, latest) = (ids[0], ids[1])
    expect portal.admin.post("/reports/{latest}/return", `{}`).status() == 200
    for action in ["accept", "return"] {
      expect portal.rae.post("/reports/{stale}/{action}", `{}`).text_at("code") == "superseded"
      expect portal.rae.post("/reports/{latest}/{action}", `{}`).text_at("code")
        == "already_reviewed"
      expect portal.rae.post("/reports/99/{action}", `{}`).status() == 404
    }

    expect episode.column("verdict") == "pending returned"
  })
}

test "a mixer can't review, and a reviewer's waiver doesn't make a report pass" {
  with_portal((portal, episode) => {
    id = episode.file(mix(loudness: -200)).int_at("id")
    expect portal.ann.get("/flagged-reports").status() == 403
    for action in ["accept", "return"] {
      expect portal.ann.post("/reports/{id}/{action}", `{}`).status() == 403
    }

    expect portal.rae.post("/reports/{id}/accept", `{"note":"A concert"}`).json_at("passes")
      == "false"
  })
}

test "accepting a failing report needs a note, and returning one doesn't" {
  with_portal((portal, episode) => {
    (stale, peaky) = (episode.file(mix(peak: -8)), episode.file(mix(peak: -9)))
    for remarks in [`{}`, `{"note":null}`] {
      refusal = portal.try_accept(peaky, remarks)
      expect refusal.status() == 400 and refusal.text_at("field") == "note"
      expect refusal.text_at("error").contains("is needed to accept a failing report")
      expect portal.rae.get("/reports/{peaky.int_at("id")}").body == peaky.body
    }

    waived = portal.try_accept(peaky, `{"note":"Peak is in the supplied ident"}`)
    expect outcome_of(waived) == "200 current failing unflagged accepted"

    recut = episode.file(mix("tv", scenes.recut, loudness: -200))
    expect portal.try_accept(recut).status() == 400
    expect episode.column("standing") == "superseded current set_aside"
    _ = portal.send_back(recut)

    // A note wouldn't help any of these.
    for closed in [stale, peaky, recut] { expect portal.try_accept(closed).status() == 409 }
  })
}

test "a note takes 2,000 characters, and a refused one leaves the report pending" {
  action = each("accept", "return")
  with_portal((portal, episode) => {
    for i, (note, status) in scenes.texts_around(2_000, 200) {
      path = "/reports/{episode.file(mix(range: i)).int_at("id")}"
      expect portal.rae.post("{path}/{action}", json.object().put("note", note).finish()).status()
        == status
      saved = portal.ann.get(path)
      if status == 200 {
        expect saved.text_at("note") == note
      } else {
        expect saved.text_at("verdict") == "pending"
      }
    }
  })
}
