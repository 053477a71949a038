import server/scenarios
import ./scenes {
  add_house, add_person, breaks, is_refused, mix, outcome_of, recut, refusal_in, states_in,
  with_portal,
}

with scenarios

test "a report is kept as it was filed, and judged by its own spec version" {
  with_portal((portal, episode) => {
    id = episode.file(mix(loudness: -235, peak: -10)).int_at("id")
    expect portal.rae.get("/reports/{id}").body.contains(
      `"spec_version":"tv","duration_ms":2640000,"integrated_tenths":-235,"range_tenths":80,"true_peak_tenths":-10,"passes":true,"standing":"current","supersedes":null,"is_flagged":false,"filed_by":"ann"`
    )

    for (version, integrated, peak) in [("tv", -236, -10), ("web", -190, -10), ("web", -190, -9)] {
      _ = episode.file(mix(version, 1000, integrated, peak: peak))
    }

    expect episode.column("passes") == "true false true false"
  })
}

test "a resubmission supersedes only with the same spec version and duration" {
  with_portal((portal, episode) => {
    for i, (version, duration_ms) in [("tv", 1000), ("tv", 1000), ("tv", 1001), ("web", 1000)] {
      expect episode.file(mix(version, duration_ms, range: i)).status() == 201
    }

    // Another episode's reports have nothing to do with these.
    other = portal.new_episode(portal.harbor, 2)
    expect other.file(mix("tv", 1000)).json_at("is_flagged") == "false"

    expect episode.column("standing") == "superseded current set_aside current"
    expect episode.column("supersedes") == "null 1 null null"
    expect episode.column("is_flagged") == "false false true true"
  })
}

test "an exact repeat files nothing, and gets the report that's already there" {
  with_portal((portal, episode) => {
    (first, second) = (episode.file(mix()), episode.file(mix("tv", recut)))
    expect outcome_of(second) == "201 set_aside passing flagged pending"

    (second_again, first_again) = (episode.file(mix("tv", recut)), episode.file(mix()))
    expect outcome_of(second_again) == "200 set_aside passing flagged pending"
    expect outcome_of(first_again) == "200 current passing unflagged pending"
    expect second_again.body == second.body and first_again.body == first.body
    expect episode.column("standing") == "current set_aside"
    expect portal.flagged_ids() == [second.int_at("id")]
  })
}

const shorter_cut = 2_610_000

test "going back to a cut that was set aside is filed and flagged, but only once" {
  is_accepted = each(true, false)
  with_portal((portal, episode) => {
    (first, shorter) = (episode.file(mix()), portal.accept(episode.file(mix("tv", shorter_cut))))
    expect states_in(portal.harbor.readiness()) == ["ready"]

    again = episode.file(mix())
    expect outcome_of(again) == "201 set_aside passing flagged pending"
    expect again.int_at("supersedes") == first.int_at("id")
    expect portal.flagged_ids() == [again.int_at("id")]
    expect states_in(portal.harbor.readiness()) == ["flagged"]

    for _ in 0..2 {
      repeat = episode.file(mix())
      expect repeat.status() == 200 and repeat.body == again.body
    }

    expect episode.column("standing") == "superseded current set_aside"
    (to_air, standings) = if is_accepted {
      (portal.accept(again), "superseded set_aside current")
    } else {
      _ = portal.send_back(again)
      (shorter, "superseded current set_aside")
    }

    expect episode.column("standing") == standings
    expect states_in(portal.harbor.readiness()) == ["ready"]
    expect portal.harbor.readiness().json_at("items.0.required.0.report") == to_air.body
  })
}

test "a repeat of a report that's current, or on the flagged list, files nothing" {
  with_portal((portal, episode) => {
    replies = [mix(), mix(), mix("tv", shorter_cut), mix("tv", shorter_cut), mix()].map(
      sent => episode.file(sent)
    )
    expect replies.map(reply => reply.status()) == [201, 200, 201, 200, 200]
    expect episode.column("standing") == "current set_aside"
    expect portal.flagged_ids() == [replies[2].int_at("id")]
  })
}

test "a retry under its key doesn't go back to a cut that has since been set aside" {
  with_portal((portal, episode) => {
    ann = portal.ann.with_header("idempotency-key", "first cut")
    first = ann.post(episode.reports_path(), mix())
    _ = portal.accept(episode.file(mix("tv", shorter_cut)))

    retry = ann.post(episode.reports_path(), mix())
    expect retry.status() == 201 and retry.body == first.body
    expect episode.column("standing") == "set_aside current"
  })
}

test "a report that has a verdict is filed again, but only once" {
  (action, flag) = each(("accept", "flagged"), ("return", "unflagged"))
  with_portal((portal, episode) => {
    first = episode.file(mix()).int_at("id")
    expect portal.rae.post("/reports/{first}/{action}", `{}`).status() == 200

    (second, repeat) = (episode.file(mix()), episode.file(mix()))
    expect outcome_of(second) == "201 current passing {flag} pending"
    expect second.int_at("supersedes") == first
    expect repeat.status() == 200 and repeat.body == second.body
    expect episode.column("standing") == "superseded current"
  })
}

test "a report with another level or another filer isn't a repeat, and nor is a superseded one" {
  with_portal((portal, episode) => {
    for changed in [mix(), mix(loudness: -231), mix(), mix(range: 81), mix(), mix(peak: -21)] {
      expect outcome_of(episode.file(changed)) == "201 current passing unflagged pending"
    }

    bo = add_person(portal.admin, "bo", portal.house_id)
    for mixer in [bo, portal.ann] {
      expect mixer.post(episode.reports_path(), mix(peak: -21)).status() == 201
    }

    expect episode.column("supersedes") == "null 1 2 3 4 5 6 7"
  })
}

test "a retry under its key gets the first reply, whether that filed a report or found one" {
  with_portal((portal, episode) => {
    suites = ["a", "b"].map(key => portal.ann.with_header("idempotency-key", key))
    replies = suites.map(suite => suite.post(episode.reports_path(), mix()))
    expect replies.map(reply => reply.status()) == [201, 200]

    // Without its key, either would now be filed.
    _ = portal.accept(replies[0])
    for i, suite in suites {
      retry = suite.post(episode.reports_path(), mix())
      expect retry.status() == replies[i].status() and retry.body == replies[i].body
      expect suite.post(episode.reports_path(), mix(range: 81)).text_at("code") == "key_reused"
    }

    expect episode.column("verdict") == "accepted"
  })
}

test "only its own post house files for an episode, and no other sees it" {
  with_portal((portal, episode) => {
    id = episode.file(mix()).int_at("id")
    rival = add_person(portal.admin, "cy", add_house(portal.admin, "Leith Post"))
    for (person, status) in [(rival, 404), (portal.rae, 403), (portal.admin, 403)] {
      expect person.post(episode.reports_path(), mix()).status() == status
    }

    expect rival.get(episode.reports_path()).status() == 404
    expect rival.get("/reports/{id}").status() == 404
    expect portal.ann.post("/episodes/99/reports", mix()).status() == 404

    colleague = add_person(portal.admin, "bo", portal.house_id)
    expect colleague.post(episode.reports_path(), mix()).int_at("supersedes") == id
  })
}

test "a report needs a published spec, a duration and whole tenths" {
  with_portal((_, episode) => {
    good = mix()
    for bad in [
      mix("radio"),
      mix("tv", 0),
      mix(loudness: Int.min_value()),
      good.replace("-230", "-23.0"),
      good.replace("-20", "-9.5"),
      good.replace("80", "-1"),
      good.replace("\{", `{"passes":true,`),
    ] {
      expect episode.file(bad).status() == 400
    }

    expect episode.column("id") == ""
  })
}

test "a decimal level is refused before an unknown spec, and that before an unknown episode" {
  with_portal((portal, episode) => {
    expect portal.ann.post("/episodes/99/reports", mix()).status() == 404
    expect refusal_in(portal.ann.post("/episodes/99/reports", mix("radio"))) == "400 spec_version"
    expect refusal_in(episode.file(mix("radio").replace("-230", "-23.0")))
      == "400 integrated_tenths"
  })
}

test "the database itself refuses a second current report, or superseding another duration" {
  with_portal((_, episode) => {
    _ = episode.file_each([1000, 2000, 1000])
    expect breaks("one_current_per_spec", "update report set standing = 'current' where id = 2")
    expect breaks(
      "supersedes_same_spec_and_duration",
      "update report set supersedes = 2 where id = 3",
    )
    expect breaks("report_is_kept", "delete from report where id = 2")
    expect not is_refused("update report set standing = 'set_aside' where id = 3")
  })
}

test "a report's levels go to 10,000 tenths and no further" {
  with_portal((_, episode) => {
    for (integrated, range, peak, status) in scenes.levels_at_the_limits {
      sent = mix(loudness: integrated, range: range, peak: peak)
      expect episode.file(sent).status() == status
    }

    expect episode.column("integrated_tenths") == "10000 -10000"
    expect episode.column("range_tenths") == "10000 0"
    expect episode.column("true_peak_tenths") == "-10000 10000"
  })
}

test "a level with a decimal point is refused, however its field is written" {
  with_portal((_, episode) => {
    good = mix()
    for bad in [
      good.replace("-230", "-2.3e1"),
      good.replace("80", "8.0"),
      good.replace("-20", "-2.0"),
      good.replace(`tenths":-230`, `tenth\u0073":-23.0`),
      good.replace("-230", `-230,"integrated_tenths":-23.0`),
    ] {
      expect episode.file(bad).status() == 400
    }

    expect episode.column("id") == ""
  })
}
