import tasks
import server/scenarios { TestClient, as_user, day, kill, start, wait }
import server/test_db
import ./scenes {
  Portal, TestEpisode, add_house, add_person, id_of, invite_again, mix, order, password_of, sign_in,
  try_order, try_sign_in, with_portal, with_server,
}

with scenarios

test "the administrator from the settings signs in, but only with their password" {
  with_server(() => {
    expect try_sign_in("admin", password_of("admin")).text_at("role") == "administrator"
    expect try_sign_in("admin", "a wrong guess").status() == 401
    expect try_sign_in("nobody", password_of("admin")).status() == 401
  })
}

test "signing out of one suite leaves the others signed in" {
  with_server(() => {
    admin = sign_in("admin")
    (first, second) = (add_person(admin, "ann", add_house(admin, "Soho Sound")), sign_in("ann"))
    expect first.post("/sign-out", "").status() == 204
    expect first.get("/me").status() == 401 and second.get("/me").status() == 200
  })
}

test "a leaver's sessions all end, and stay ended after a restart and a return" {
  with_server(() => {
    admin = sign_in("admin")
    house_id = add_house(admin, "Soho Sound")
    suites = [add_person(admin, "ann", house_id), sign_in("ann"), sign_in("ann")]
    (ann_id, colleague) = (id_of(suites[0]), add_person(admin, "bo", house_id))

    order(admin, "disable", ann_id)
    expect suites.all(suite => suite.get("/me").status() == 401)
    expect try_sign_in("ann", password_of("ann")).status() == 403
    expect invite_again(admin, ann_id).status() == 409
    expect admin.get("/people").text_at("items.1.status") == "disabled"

    kill()
    start([])
    order(admin, "enable", ann_id)
    expect sign_in("ann").get("/me").status() == 200
    expect suites.all(suite => suite.get("/me").status() == 401)
    expect colleague.get("/me").status() == 200
  })
}

test "a sign-in that races with the leaver's disabling gives no working session" {
  with_server(() => {
    admin = sign_in("admin")
    ann_id = id_of(add_person(admin, "ann", add_house(admin, "Soho Sound")))
    replies = simulate(only: [], () => tasks.map_index(2, i => {
      if i == 0 {
        try_sign_in("ann", password_of("ann"))
      } else {
        try_order(admin, "disable", ann_id)
      }
    }))

    expect replies[1].status() == 204
    order(admin, "enable", ann_id)
    if replies[0].status() == 200 {
      expect as_user("ann").with_login(replies[0]).get("/me").status() == 401
    }
  })
}

test "only an administrator ends someone else's sessions" {
  with_server(() => {
    admin = sign_in("admin")
    (ann, rae) =
      (add_person(admin, "ann", add_house(admin, "Soho")), add_person(admin, "rae", none))
    for action in ["disable", "enable", "invite-again"] {
      expect try_order(rae, action, id_of(ann)).status() == 403
      expect try_order(ann, action, id_of(rae)).status() == 403
      expect try_order(admin, action, id_of(admin)).status() == 403
      expect try_order(admin, action, "nobody").status() == 404
    }
  })
}

test "a new password or a new invitation ends every session" {
  with_server(() => {
    admin = sign_in("admin")
    (first, second) = (add_person(admin, "rae", none), sign_in("rae"))
    change = `{"old_password":"the password of rae","new_password":"a better password"}`
    renewed = as_user("rae").with_login(first.post("/change-password", change))
    expect first.get("/me").status() == 401 and second.get("/me").status() == 401

    invitation = invite_again(admin, id_of(renewed))
    expect renewed.get("/me").status() == 401
    expect try_sign_in("rae", "a better password").status() == 401
    expect scenes.accept_invitation(invitation, password_of("rae")).status() == 200
    expect sign_in("rae").get("/me").text_at("role") == "reviewer"
  })
}

test "a wrong old password ends no session, and changes no password" {
  with_portal((portal, _) => {
    suites = [portal.ann, sign_in("ann")]
    change = `{"old_password":"a wrong guess","new_password":"a better password"}`
    expect scenes.refusal_in(portal.ann.post("/change-password", change)) == "403 bad_password"
    expect suites.all(suite => suite.get("/me").status() == 200)
    expect try_sign_in("ann", password_of("ann")).status() == 200
  })
}

test "a session lasts thirty days" {
  with_server(() => {
    admin = sign_in("admin")
    for (days, status) in [(29, 200), (2, 401)] {
      scenes.skip_time(day * days)
      expect admin.get("/me").status() == status
    }
  })
}

test "signing in leaves the session that I'm working in alone" {
  with_portal((portal, episode) => {
    idle = List.filled_by(19, _ => sign_in("ann"))
    expect episode.file(mix()).status() == 201
    suites = [portal.ann, sign_in("ann")] + idle
    expect suites.all(suite => suite.get("/me").status() == 200)
  })
}

test "a hundred sessions all work, until one signs out or their owner leaves" {
  with_portal((portal, _) => {
    (ann_id, suites) = (id_of(portal.ann), List.filled_by(100, _ => sign_in("ann")))
    expect suites.all(suite => suite.get("/me").status() == 200)

    expect suites[0].post("/sign-out", "").status() == 204
    for at, suite in suites {
      expect suite.get("/me").status() == if at == 0 { 401 } else { 200 }
    }

    order(portal.admin, "disable", ann_id)
    expect suites.all(suite => suite.get("/me").status() == 401)
  })
}

type Ending = sign_out | new_password | new_invitation | old_age | leaving

// Ends the session, and leaves its owner able to sign in with their usual password.
fn end_by(ending: Ending, name: Str, session: TestClient) {
  id = id_of(session)
  match ending {
    :sign_out => expect session.post("/sign-out", "").status() == 204
    :new_password => {
      // Choosing the same password again has to end it too.
      same = password_of(name)
      change = json.object().put("old_password", same).put("new_password", same).finish()
      expect sign_in(name).post("/change-password", change).status() == 200
    }
    :new_invitation => {
      invitation = invite_again(sign_in("admin"), id)
      expect scenes.accept_invitation(invitation, password_of(name)).status() == 200
    }
    :old_age => scenes.skip_time(day * 30)
    :leaving => for action in ["disable", "enable"] { order(sign_in("admin"), action, id) }
  }
}

// Every way to read reports, in a portal that has report 1.
fn Portal.paths_to_read(self, episode: TestEpisode) -> List<Text> {
  [
    episode.reports_path(),
    "/reports/1",
    "/flagged-reports",
    @harbor.path("reports.csv"),
    @harbor.path("readiness"),
    @harbor.path("readiness.csv"),
  ]
}

// The statuses of every way to read, file or review. The episode has to have report 1.
fn Portal.try_reports(self, episode: TestEpisode, session: TestClient) -> List<Int> {
  reads = @paths_to_read(episode).map(path => session.get(path).status())

  // A write's key is the same each time, so a later try asks for the first one's reply.
  writes = [
    ("/reports/1/accept", `{}`),
    ("/reports/1/return", `{}`),
    (episode.reports_path()[..], mix("tv", 2000)[..]),
  ].map(((path, body)) => session.with_header("idempotency-key", path).post(path, body).status())
  reads + writes + [session.post(episode.reports_path(), mix("tv", 3000)).status()]
}

test "however a session ends, it never again reads, files or reviews" {
  set_time_limit(5m)
  ending = each(Ending.all)
  with_portal((portal, episode) => {
    _ = episode.file(mix())
    for (name, when_live) in [
      ("ann", [200, 200, 403, 403, 200, 403, 403, 403, 201, 201]),
      ("rae", [200, 200, 200, 200, 200, 200, 200, 409, 403, 403]),
    ] {
      session = sign_in(name)
      expect portal.try_reports(episode, session) == when_live
      reports = test_db.rows("select * from report order by id")

      end_by(ending, name, session)
      expect portal.try_reports(episode, session) == [401; 10]

      // Neither a restart nor a new sign-in brings it back.
      kill()
      start([])
      expect sign_in(name).get(episode.reports_path()).status() == 200
      expect portal.try_reports(episode, session) == [401; 10]
      expect test_db.rows("select * from report order by id") == reports
    }
  })
}

// main.tests tries this for a leaver.
test "a report that's still being sent isn't filed after a sign-out, a new password or a new invitation" {
  ending = each(Ending.sign_out, Ending.new_password, Ending.new_invitation)
  with_portal((portal, episode) => {
    statuses = tasks.map_index(2, i => {
      if i == 0 {
        return portal.ann.with_slow_body(10s).post(episode.reports_path(), mix()).status()
      }

      wait(9s)
      end_by(ending, "ann", portal.ann)
      episode.file(mix()).status()
    })

    expect statuses == [503, 401]
    expect episode.column("id") == ""
  })
}

test "a leaver who holds back the end of a request can't read a report that's filed after they left" {
  with_portal((portal, episode) => {
    (ann_id, bo) = (id_of(portal.ann), add_person(portal.admin, "bo", portal.house_id))
    replies = tasks.map_index(2, i => {
      if i == 0 {
        // After three seconds, the library would check the session again by itself.
        return portal.ann.with_slow_body(2s).call("GET", episode.reports_path(), `{}`)
      }

      wait(1s)
      order(portal.admin, "disable", ann_id)
      bo.post(episode.reports_path(), mix("tv", 7_654_321))
    })

    expect not replies[0].contains("7654321")
    expect replies.map(reply => reply.status()) == [401, 201]
  })
}

test "however a session ends, the reads that it has waiting are refused, and no other session's are" {
  set_time_limit(5m)
  ending = each(Ending.all)
  with_portal((portal, episode) => {
    _ = episode.file(mix())
    (rae, expires_at) = (sign_in("rae"), Clock.now() + day * 30)
    if ending == :old_age {
      scenes.skip_time(day * 30 - 1m)
      wait(expires_at - 1s - Clock.now())
    }

    // Not even a 404 may tell them what has been filed.
    paths = portal.paths_to_read(episode) + ["/reports/2"]
    sessions = [rae, sign_in("admin")]
    statuses = tasks.map_index(3, i => {
      if i < 2 {
        // After a few seconds, the library would check the session again by itself.
        slow = sessions[i].with_slow_body(2s)
        return tasks.map_index(paths.size, at => slow.call("GET", paths[at], `{}`).status())
      }

      wait(500ms)
      expect rae.get("/me").status() == 200
      if ending != :old_age { end_by(ending, "rae", rae) }
      List<Int>()
    })

    expect statuses[0] == [401, 401, 401, 401, 401, 401, 401]
    expect statuses[1] == [200, 200, 200, 200, 200, 200, 404]
  })
}
