// The rules that span the whole server: what holds when people act at once, when things fail, and
// on every route.
import tasks
import server/access_test { Customer }
import server/scenarios { TestClient, anonymous, wait }
import server/two_worlds
import ./scenes {
  add_person, id_of, mix, order, refusal_in, sign_in, try_order, with_portal, with_server,
}

with scenarios

test "suites that file the same cut at once leave one chain, with one current report" {
  with_portal((portal, episode) => {
    suites = [portal.ann, sign_in("ann"), sign_in("ann")]
    simulate(only: [], () => {
      statuses =
        tasks.map_index(3, i => suites[i].post(episode.reports_path(), mix(range: i)).status())
      expect statuses == [201, 201, 201]
    })

    ids = episode.column("id").words().list()
    expect episode.column("standing") == "superseded superseded current"
    expect episode.column("supersedes") == "null {ids[0]} {ids[1]}"
  })
}

test "of two cuts that are filed at once, one is current and the other is flagged" {
  with_portal((_, episode) => {
    _ = simulate(only: [], () => tasks.map_index(2, i => episode.file(mix("tv", 1000 + i))))
    expect episode.column("standing") == "current set_aside"
    expect episode.column("is_flagged") == "false true"
  })
}

test "two reviewers and a mixer at once give a report one verdict at most" {
  with_portal((portal, episode) => {
    path = "/reports/{episode.file(mix()).int_at("id")}"
    statuses = simulate(only: [], () => tasks.map_index(3, i => match i {
      0 => portal.rae.post("{path}/accept", `{}`).status()
      1 => portal.admin.post("{path}/return", `{}`).status()
      else => episode.file(mix(range: 81)).status()
    }))

    expect episode.column("standing") == "superseded current"
    expect statuses == match episode.column("verdict") {
      "accepted pending" => [200, 409, 201]
      "returned pending" => [409, 200, 201]
      else => [409, 409, 201]
    }
  })
}

test "whatever fails, a report that's sent again under its key is filed once" {
  set_time_limit(5m)

  // Each fault runs the scene again, and with the whole portal to set up, not all would be tried.
  with_server(() => {
    admin = sign_in("admin")
    expect scenes.publish_spec(admin, "tv").status() == 201
    house_id = scenes.add_house(admin, "Soho Sound")
    id = scenes.add_episode(admin, scenes.add_season(admin, "Harbor"), 1, house_id).int_at("id")
    episode = scenes.TestEpisode { id, mixer: add_person(admin, "ann", house_id), reviewer: admin }

    _ = episode.file(mix(range: 81))
    ann = episode.mixer.with_header("idempotency-key", "second try")
    _ = simulate(() => ann.post(episode.reports_path(), mix()))
    expect ann.post(episode.reports_path(), mix()).status() == 201
    expect episode.column("standing") == "superseded current"
  })
}

test "an ended session can't read or file, or have an earlier reply repeated" {
  with_portal((portal, episode) => {
    ann = portal.ann.with_header("idempotency-key", "first")
    id = ann.post(episode.reports_path(), mix()).int_at("id")
    people = [ann, portal.rae].map(id_of)
    for action in ["disable", "enable"] {
      for person in people { order(portal.admin, action, person) }

      for suite in [ann, portal.ann] {
        expect suite.post(episode.reports_path(), mix()).status() == 401
      }

      expect portal.rae.post("/reports/{id}/accept", `{}`).status() == 401
      for path in [
        episode.reports_path(),
        "/reports/{id}",
        "/flagged-reports",
        portal.harbor.path("reports.csv"),
      ] {
        expect ann.get(path).status() == 401 and portal.rae.get(path).status() == 401
      }
    }

    expect portal.admin.get(episode.reports_path()).int_at("items.size") == 1
  })
}

test "a report that's still being sent when its session ends isn't filed" {
  with_portal((portal, episode) => {
    ann_id = id_of(portal.ann)
    statuses = tasks.map_index(2, i => {
      if i == 0 {
        return portal.ann.with_slow_body(10s).post(episode.reports_path(), mix()).status()
      }

      wait(9500ms)
      try_order(portal.admin, "disable", ann_id).status()
    })

    // The library drops the request with a 503, and it's the retry that gets the 401.
    expect statuses == [503, 204] and episode.file(mix()).status() == 401
    expect episode.column("id") == ""
  })
}

test "no report is saved after its mixer's disabling has been answered" {
  with_portal((portal, episode) => {
    ann_id = id_of(portal.ann)
    seen = simulate(only: [], () => tasks.map_index(2, i => {
      if i == 0 { return "{episode.file(mix()).status()}" }
      order(portal.admin, "disable", ann_id)
      episode.column("standing")
    }))

    expect seen == ["201", "current"] or seen == ["401", ""]
    expect episode.column("standing") == seen[1]
  })
}

test "every list takes a limit from 1 to 100" {
  with_portal((portal, episode) => {
    for path in [
      "/houses",
      "/people",
      "/specs",
      "/seasons",
      portal.harbor.path("episodes"),
      episode.reports_path(),
      "/flagged-reports",
      portal.harbor.path("readiness"),
    ] {
      for limit in [1, 100] {
        expect portal.admin.get("{path}?limit={limit}").status() == 200
      }

      for limit in [0, 101] {
        expect refusal_in(portal.admin.get("{path}?limit={limit}")) == "400 limit"
      }
    }
  })
}

test "a page has 100 items, and leads to the rest" {
  with_portal((portal, _) => {
    for number in 2..=121 { _ = scenes.add_house(portal.admin, "House {number}") }

    first = portal.admin.get("/houses")
    second = portal.admin.get("/houses?after={first.text_at("next")}")
    expect first.int_at("items.size") == 100 and second.int_at("items.size") == 21
    expect second.text_at("items.0.name") == "House 101" and not second.contains(`"next"`)
  })
}

test "a body takes 65,536 bytes" {
  with_portal((portal, _) => {
    for (size, status) in [(65_537, 413), (65_536, 201)] {
      expect portal.admin.post("/houses", `{"name":"Leeds"}`.pad_end(size)).status() == status
    }
  })
}

test "a spec, a post house, a season or an episode that's added twice is taken" {
  with_portal((portal, _) => {
    for reply in [
      scenes.publish_spec(portal.admin, "tv"),
      portal.admin.post("/houses", `{"name":"Soho Sound"}`),
      portal.admin.post("/seasons", `{"series":"Harbor","number":1}`),
      scenes.add_episode(portal.admin, portal.harbor.id, 1, portal.house_id),
    ] {
      expect refusal_in(reply) == "409 taken"
    }
  })
}

test "an unknown post house is refused alike everywhere, after a taken name, a season or an episode" {
  with_portal((portal, episode) => {
    admin = portal.admin
    for reply in [
      scenes.invite(admin, "bo", 99),
      scenes.add_episode(admin, portal.harbor.id, 2, 99),
      scenes.add_episode(admin, portal.harbor.id, 1, 99),
      scenes.move_episode(admin, episode.id, 99),
    ] {
      expect refusal_in(reply) == "400 house_id"
      expect reply.text_at("error") == "house_id: names no post house"
    }

    expect scenes.status_of(admin, "bo") is none
    for name in ["ann", "rae"] {
      expect refusal_in(scenes.invite(admin, name, 99)) == "409 taken"
    }

    expect scenes.add_episode(admin, 99, 1, 99).status() == 404
    expect scenes.move_episode(admin, 99, 99).status() == 404
  })
}

fn set_up_house(name: Str) -> Customer {
  admin = sign_in("admin")
  house_id = scenes.add_house(admin, name)
  (mixer, leaver) =
    (add_person(admin, name, house_id), add_person(admin, "{name}-leaver", house_id))
  reviewer = add_person(admin, "{name}-reviewer", none)
  for number in [1, 2] {
    season_id = scenes.add_season(admin, "{name} {number}")
    _ = scenes.require_specs(admin, season_id, ["tv"])
    id = scenes.add_episode(admin, season_id, number, house_id, name).int_at("id")
    for person in [mixer, leaver] {
      for range in [80, 81] { _ = person.post("/episodes/{id}/reports", mix(range: range)) }
    }
  }

  _ = mixer.get("/seasons?after={mixer.get("/seasons?limit=1").text_at("next")}")

  // They leave here, and not as one of `leavers`, since the test's own calls to the administrator's
  // routes would end their session before it had been tried.
  former_admin = sign_in("{name}-admin")
  for person in [leaver, former_admin] { order(admin, "disable", id_of(person)) }

  Customer {
    people: [mixer],
    staff: [admin, reviewer],
    staff_only: [
      "/houses",
      "/people/*",
      "POST /specs",
      "POST /seasons",
      "POST /seasons/:id/episodes",
      "POST /seasons/:id/required-specs",
      "POST /episodes/:id/move",
      "POST /episodes/:id/remove",
      "/flagged-reports",
      "/reports/:id/accept",
      "/reports/:id/return",
      "/seasons/:id/reports.csv",
      "/seasons/:id/readiness.csv",
    ],
    refused: [
      (leaver, "/* except /sign-in /accept-invitation /healthz"),
      (former_admin, "/* except /sign-in /accept-invitation /healthz"),
      (
        reviewer,
        "POST PUT PATCH DELETE /* except /sign-in /accept-invitation /sign-out /change-password /reports/:id/accept /reports/:id/return",
      ),
      (reviewer, "GET /houses /people/*"),
    ],
  }
}

fn with_spec_and_admins(scene: fn()) {
  with_server(() => {
    for name in access_test.names { scenes.restart_with_admin("{name}-admin") }

    _ = scenes.publish_spec(sign_in("admin"), "tv")
    scene()
  })
}

// This finds each route by itself, including any that are added later.
test "each route keeps post houses apart" {
  set_time_limit(5m)
  access_test.run(with_spec_and_admins, set_up_house, [
    :shared("GET /specs"),
    :shared_input("POST /accept-invitation", "code"),  // It works for whoever was handed it.
    :untested("POST /change-password"),  // It ends the caller's sessions. sessions.tests covers it.
  ])
}

// Cy mixes at another post house, on another episode of Ann's season.
fn add_rival() -> TestClient {
  admin = sign_in("admin")
  house_id = scenes.add_house(admin, "Leith Post")
  cy = add_person(admin, "cy", house_id)
  episode_id = scenes.add_episode(admin, 1, 2, house_id, "High Water").int_at("id")
  expect cy.post("/episodes/{episode_id}/reports", mix()).status() == 201
  cy
}

fn with_bare_portal(scene: fn()) { with_portal((_, _) => scene()) }

test "no reply tells another post house what we filed, or how it was judged" {
  set_time_limit(5m)
  two_worlds.run(with_bare_portal, worlds => {
    (ann, rae, cy) = (sign_in("ann"), sign_in("rae"), add_rival())
    _ = scenes.require_specs(sign_in("admin"), 1, ["tv", "web"])
    _ = ann.post("/episodes/1/reports", mix(range: 81))
    _ = worlds.secretly_either(
      owner: ann,
      outsiders: [cy, anonymous()],
      () => ann.post("/episodes/1/reports", mix()),
      () => {
        filed = ann.post("/episodes/1/reports", mix("web", 2000, loudness: -100))
        expect rae.post("/reports/{filed.int_at("id")}/return", `{"note":"Too loud"}`).status()
          == 200
        filed
      },
    )

    worlds.also_get(["/seasons/1/readiness", "/seasons/1/readiness?reason=returned"])
    for version in ["tv", "web", "radio"] {
      for episode_id in [1, 2] {
        _ = cy.post("/episodes/{episode_id}/reports", mix(version, 2000))
      }
    }
  })
}

// Ids come from one counter, so the id of Cy's next report does show that someone has filed (see
// NOTES.md). That route is left out of the generated writes, and the scene tries it on our episode.
test "another post house can't tell our episode or report from one that doesn't exist" {
  set_time_limit(5m)
  two_worlds.run(
    with_bare_portal,
    worlds => {
      (admin, ann, cy) = (sign_in("admin"), sign_in("ann"), add_rival())
      _ = worlds.secretly(owner: ann, outsiders: [cy, anonymous()], () => {
        season_id = scenes.add_season(admin, "Unannounced")
        episode_id = scenes.add_episode(admin, season_id, 1, 1, "Secret").int_at("id")
        ann.post("/episodes/{episode_id}/reports", mix())
      })

      worlds.also_get([
        "/seasons?limit=1", "/seasons/2/episodes", "/seasons/2/readiness", "/episodes/3/reports",
        "/reports/2",
      ])
      for version in ["tv", "radio"] { _ = cy.post("/episodes/3/reports", mix(version)) }
    },
    except: ["POST /episodes/:id/reports"],
  )
}
