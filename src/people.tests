import tasks
import server/scenarios { TestClient, anonymous, day, wait }
import ./scenes {
  accept_invitation, add_person, id_of, order, password_of, sign_in, statuses_seen_by, try_order,
  try_sign_in, with_server,
}

with scenarios

test "an invited mixer chooses a password once, and then signs in" {
  with_server(() => {
    admin = sign_in("admin")
    house_id = scenes.add_house(admin, "Soho Sound")
    invitation = scenes.invite(admin, "ann", house_id)
    expect admin.get("/people").text_at("items.1.status") == "invited"

    expect accept_invitation(invitation, password_of("ann")).status() == 200
    expect accept_invitation(invitation, "someone else's choice").status() == 403
    expect try_sign_in("ann", password_of("ann")).text_at("role") == "mixer"

    first = admin.get("/people?limit=1")
    second = admin.get("/people?limit=1&after={first.text_at("next")}")
    expect second.text_at("items.0.status") == "active"
    expect second.int_at("items.0.house_id") == house_id
  })
}

test "an invitation's reply shows the person as they're listed" {
  with_server(() => {
    admin = sign_in("admin")
    house_id = scenes.add_house(admin, "Soho Sound")
    invitation = scenes.invite(admin, "Bo", each(some(house_id), none))
    listed = admin.get("/people").json_at("items.1")
    expect invitation.status() == 201 and invitation.text_at("status") == "invited"
    expect invitation.body.replace(`,"code":` + invitation.json_at("code"), "") == listed
  })
}

test "only an administrator manages post houses and people" {
  with_server(() => {
    admin = sign_in("admin")
    house_id = scenes.add_house(admin, "Soho Sound")
    expect admin.get("/houses").text_at("items.0.name") == "Soho Sound"
    expect anonymous().get("/people").status() == 401
    for person in [add_person(admin, "ann", house_id), add_person(admin, "rae", none)] {
      expect person.get("/people").status() == 403 and person.get("/houses").status() == 403
      expect person.post("/houses", `{"name":"Mine"}`).status() == 403
      expect scenes.invite(person, "friend", house_id).status() == 403
    }
  })
}

test "a name is used once, even before its invitation is accepted" {
  with_server(() => {
    admin = sign_in("admin")
    house_id = scenes.add_house(admin, "Soho Sound")
    expect admin.post("/houses", `{"name":"Soho Sound"}`).status() == 409

    invitations = [scenes.invite(admin, "ann", house_id), scenes.invite(admin, "rae", none)]
    for name in ["Ann", "rae", "admin"] {
      expect scenes.invite(admin, name, house_id).status() == 409
      expect scenes.invite(admin, name, none).status() == 409
    }

    expect accept_invitation(invitations[0], password_of("ann")).text_at("role") == "mixer"
    expect accept_invitation(invitations[1], password_of("rae")).text_at("role") == "reviewer"
  })
}

test "an invitation has to fit its role" {
  with_server(() => {
    admin = sign_in("admin")
    _ = scenes.add_house(admin, "Soho Sound")
    for body in [
      `{"name":"ann","role":"mixer"}`,
      `{"name":"ann","role":"mixer","house_id":99}`,
      `{"name":"ann","role":"reviewer","house_id":1}`,
      `{"name":"ann","role":"administrator"}`,
    ] {
      expect admin.post("/people", body).status() == 400
    }

    expect admin.get("/people").int_at("items.size") == 1
  })
}

test "a code works for seven days and no longer" {
  with_server(() => {
    admin = sign_in("admin")
    (prompt, late) = (scenes.invite(admin, "rae", none), scenes.invite(admin, "sam", none))
    again = scenes.invite_again(admin, id_of(add_person(admin, "tam", none)))
    scenes.skip_time(day * 7 - 1m)
    expect accept_invitation(prompt, password_of("rae")).status() == 200

    scenes.skip_time(2m)
    for (name, invitation) in [("sam", late), ("tam", again)] {
      expect accept_invitation(invitation, password_of(name)).status() == 403
      expect try_sign_in(name, password_of(name)).status() == 401
    }

    renewed = scenes.invite_again(admin, late.text_at("id"))
    expect accept_invitation(renewed, password_of("sam")).status() == 200
  })
}

test "a disabled person's unused code is refused, even once they're enabled" {
  with_server(() => {
    admin = sign_in("admin")
    invitation = scenes.invite(admin, "ann", scenes.add_house(admin, "Soho Sound"))
    ann_id = invitation.text_at("id")
    order(admin, "disable", ann_id)
    if each(true, false) {
      expect accept_invitation(invitation, password_of("ann")).status() == 403
    }

    order(admin, "enable", ann_id)
    expect accept_invitation(invitation, password_of("ann")).status() == 403
    expect try_sign_in("ann", password_of("ann")).status() == 401

    renewed = scenes.invite_again(admin, ann_id)
    expect accept_invitation(renewed, password_of("ann")).status() == 200
  })
}

test "a lost code stops working once there's a new one" {
  with_server(() => {
    admin = sign_in("admin")
    first = scenes.invite(admin, "rae", none)
    rae_id = first.text_at("id")
    (second, third) = (scenes.invite_again(admin, rae_id), scenes.invite_again(admin, rae_id))
    for lost in [first, second] {
      expect accept_invitation(lost, "the finder's choice").status() == 403
    }

    expect accept_invitation(third, password_of("rae")).status() == 200
  })
}

test "of two people who send one code at once, only one gets the account" {
  with_server(() => {
    invitation = scenes.invite(sign_in("admin"), "rae", none)
    passwords = [password_of("rae"), password_of("a stranger")]
    statuses = simulate(
      only: [],
      () => tasks.map_index(2, i => accept_invitation(invitation, passwords[i]).status()),
    )
    expect statuses.sorted() == [200, 403]
    for at, password in passwords {
      expect try_sign_in("rae", password).status() == if statuses[at] == 200 { 200 } else { 401 }
    }
  })
}

test "an administrator who leaves is shut out by another, whatever the settings say" {
  with_server(() => {
    sessions = [sign_in("admin"), sign_in("admin")]
    admin2 = scenes.add_admin("admin2")
    leaver_id = id_of(sessions[0])
    expect try_order(admin2, "disable", id_of(admin2)).status() == 403
    expect scenes.invite_again(admin2, leaver_id).status() == 403

    order(admin2, "disable", leaver_id)
    expect sessions.all(session => session.get("/me").status() == 401)
    expect scenes.invite_again(admin2, leaver_id).status() == 403
    expect try_sign_in("admin", password_of("admin")).status() == 403
    for name in ["admin", "Admin"] {
      scenes.restart_with_admin(name)
      expect statuses_seen_by(admin2) == ["disabled", "active"]
      expect try_sign_in(name, password_of("admin")).status() == 403
    }

    order(admin2, "enable", leaver_id)
    expect statuses_seen_by(sign_in("admin")) == ["active", "active"]
    expect sessions.all(session => session.get("/me").status() == 401)
  })
}

type Who = Int where 0 <= it <= 2
data Order { by: Who, of: Who }
type Step = disable(Order) | enable(Order) | invite_again(Order) | restart_as(Who)
type Steps = List<Step> where it.size <= 12

const admin_names: List<Text> = ["admin", "admin2", "admin3"]

// Each administrator keeps a session until it's ended, and signs in again once they're enabled.
fn play(steps: [Step]) {
  with_server(() => {
    var admins = admin_names.map(name => scenes.add_admin(name)), is_enabled = [true; 3]
    var ended = List<TestClient>()
    ids = admins.map(id_of)
    for step in steps {
      (given, action) = match step {
        :disable(given) => (given, "disable")
        :enable(given) => (given, "enable")
        :invite_again(given) => (given, "invite-again")
        :restart_as(who) => {
          scenes.restart_with_admin(admin_names[who])
          (Order { by: who, of: who }, "enable")  // Nor does that let them enable themselves.
        }
      }

      status = try_order(admins[given.by], action, ids[given.of]).status()
      if not is_enabled[given.by] {
        expect status == 401
      } else if given.by == given.of or action == "invite-again" {
        expect status == 403
      } else {
        expect status == 204
        if action == "disable" {
          ended.push(admins[given.of])
        } else if not is_enabled[given.of] {
          admins[given.of] = sign_in(admin_names[given.of])
        }

        is_enabled[given.of] = action == "enable"
      }

      expect ended.all(session => session.get("/me").status() == 401)
      for who, admin in admins {
        if is_enabled[who] {
          expect statuses_seen_by(admin).map(status_seen => status_seen == "active") == is_enabled
        } else {
          expect try_sign_in(admin_names[who], password_of(admin_names[who])).status() == 403
        }
      }

      expect is_enabled.has(true)
    }
  })
}

test "whatever administrators do to one another, the disabled are out, and one is left" (
  steps: Steps,
) {
  set_time_limit(5m)
  play(steps)
}

test "the last administrator can't be disabled, and can bring the others back" {
  play([
    :disable(Order { by: 2, of: 0 }),
    :disable(Order { by: 1, of: 2 }),
    :disable(Order { by: 1, of: 2 }),
    :disable(Order { by: 0, of: 1 }),
    :disable(Order { by: 1, of: 1 }),
    :enable(Order { by: 0, of: 2 }),
    :restart_as(0),
    :invite_again(Order { by: 1, of: 0 }),
    :enable(Order { by: 1, of: 0 }),
    :enable(Order { by: 1, of: 0 }),
    :disable(Order { by: 0, of: 1 }),
  ])
}

test "administrators can't disable themselves by another spelling of their id" {
  with_server(() => {
    admin = sign_in("admin")
    id = id_of(admin)
    for spelling, status in Map.of_pairs([
      ("%6D{id[1..]}", 403),
      ("m{id[1..].upper_ascii()}", 404),
      (id.upper_ascii(), 404),
      ("{id}%20", 404),
      ("admin", 404),
    ]) {
      expect try_order(admin, "disable", spelling).status() == status
    }

    expect statuses_seen_by(admin) == ["active"]
  })
}

test "of two administrators who disable each other at once, only one succeeds" {
  set_time_limit(5m)
  with_server(() => {
    admins = [sign_in("admin"), scenes.add_admin("admin2")]
    ids = admins.map(id_of)
    statuses = simulate(
      only: [],
      () => tasks.map_index(2, i => try_order(admins[i], "disable", ids[1 - i]).status()),
    )

    expect statuses.sorted() == [204, 401]
    winner = if statuses[0] == 204 { 0 } else { 1 }
    seen = statuses_seen_by(admins[winner])
    expect seen[winner] == "active" and seen[1 - winner] == "disabled"
    expect admins[1 - winner].get("/me").status() == 401
  })
}

test "a disabled administrator can't finish a request that they've held back" {
  scenes.with_portal((portal, _) => {
    (leaver_id, admin2) = (id_of(portal.admin), scenes.add_admin("admin2"))
    paths = [
      "/me", "/people", "/houses", "/specs", "/seasons", "/seasons/1/episodes", "/flagged-reports",
    ]
    writes = [
      "/people/{leaver_id}/enable",
      "/people/{id_of(admin2)}/disable",
      "/people/{id_of(portal.rae)}/invite-again",
      "/change-password",
    ]

    change = `{"old_password":"the password of admin","new_password":"a better password"}`

    // After a few seconds, the library would check the session again by itself.
    slow = portal.admin.with_slow_body(2s)
    statuses = tasks.map_index(3, i => match i {
      0 => tasks.map_index(paths.size, at => slow.call("GET", paths[at], `{}`).status())
      1 => tasks.map_index(writes.size, at => slow.post(writes[at], change).status())
      else => {
        wait(500ms)
        [try_order(admin2, "disable", leaver_id).status()]
      }
    })

    expect statuses[2] == [204]
    expect statuses[1] == [401, 401, 401, 401]
    expect statuses[0] == [401, 401, 401, 401, 401, 401, 401]
  })
}
