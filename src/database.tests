// What Postgres itself refuses, whichever program sends it. Each test names the rule that should be
// broken, so that it can't pass on a mistyped statement, or because another rule refused.
import sql
import server/scenarios
import ./scenes { Portal, TestEpisode, breaks, is_refused, mix, with_portal }

with scenarios

// Report 1 is superseded by 3, which is current and accepted. Report 2 is set aside, and pending.
fn with_reports(scene: fn(Portal, TestEpisode)) {
  with_portal((portal, episode) => {
    _ = episode.file_each([1000, 2000, 1000])
    expect portal.rae.post("/reports/3/accept", `{"note":"Good"}`).status() == 200
    scene(portal, episode)
  })
}

test "the database refuses to rewrite what was filed, its result or its flag" {
  with_reports((portal, _) => {
    _ = scenes.add_episode(portal.admin, portal.harbor.id, 2, portal.house_id)
    changes: List<Sql> = [
      "id = 99",
      "episode_id = 2",
      "spec_version = 'web'",
      "duration_ms = 2001",
      "integrated_tenths = -231",
      "range_tenths = 81",
      "true_peak_tenths = -31",
      "filed_by = 'someone else'",
      "filed_at = filed_at - interval '1 day'",
      "passes = false",
      "is_flagged = false",
      "supersedes = 2",
    ]

    for change in changes {
      expect breaks("filing_is_final", "update report set {change} where id = 2")
    }

    expect breaks("filing_is_final", "update report set supersedes = null where id = 3")
  })
}

test "the database refuses to rewrite a verdict, or to give a superseded report one" {
  with_reports((_, _) => {
    changes: List<Sql> = [
      "verdict = 'returned'",
      "note = 'Bad'",
      "reviewed_by = 'someone else'",
      "reviewed_at = now() - interval '1 day'",
    ]

    for change in changes {
      expect breaks("verdict_is_final", "update report set {change} where id = 3")
      expect breaks("verdict_is_final", "update report set {change} where id = 1")
    }

    expect breaks("verdict_is_final", "update report set verdict = 'pending' where id = 3")
    expect breaks("verdict_is_final", "update report set note = null where id = 3")
    expect not is_refused("update report set verdict = 'returned', note = 'Bad' where id = 2")
    expect breaks("verdict_is_final", "update report set verdict = 'accepted' where id = 2")
  })
}

test "a waiver that was stored without a note stays, and its episode can still change" {
  with_portal((portal, episode) => {
    _ = episode.file(mix(peak: -9))
    expect not is_refused("update report set verdict = 'accepted' where id = 1")
    _ = portal.accept(episode.file(mix()))
    expect episode.column("verdict") == "accepted accepted"
      and episode.column("note") == "null null"
  })
}

test "the database refuses to bring a superseded report back" {
  with_reports((_, _) => {
    // With no current report in the way, only this rule stops it.
    expect not is_refused("update report set standing = 'set_aside' where id = 3")
    for standing in ["current", "set_aside"] {
      expect breaks("superseding_is_final", "update report set standing = {standing} where id = 1")
    }
  })
}

test "the database keeps a report's spec version and its episode, at its post house" {
  with_reports((portal, episode) => {
    leith = scenes.add_house(portal.admin, "Leith Post")
    expect breaks("report_spec_version_fkey", "delete from loudness_spec where version = 'tv'")
    expect breaks("report_house_id_episode_id_fkey", "update episode set house_id = {leith}")
    expect breaks("report_house_id_episode_id_fkey", "delete from episode")
    expect is_refused("truncate report")
    expect episode.column("id") == "1 2 3"
  })
}

test "the database refuses to swap a report's spec for another of the same name" {
  with_reports((portal, _) => {
    // The name is back by the end of the statement.
    swap: Sql = """
      with gone as (delete from loudness_spec where version = 'tv' returning version)
      insert into loudness_spec select version, 0, 0, 0 from gone
      """
    expect breaks("report_spec_version_fkey", swap)
    expect portal.rae.get("/specs").int_at("items.0.target_tenths") == -230

    // No report names this one.
    expect not is_refused("delete from loudness_spec where version = 'web'")
  })
}

test "a season from before there were requirements requires nothing" {
  season: Sql = "insert into season (series, number) values ('Harbor', 1)"
  scenes.with_upgraded_server(:before_required_specs, [season], () => {
    expect scenes.sign_in("admin").get("/seasons").json_at("items")
      == `[{"id":1,"series":"Harbor","number":1,"required_specs":[]}]`
  })
}
