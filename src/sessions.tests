import tasks
import server/scenarios { as_user, day, kill, start, wait }
import ./scenes { add_house, add_person, password_of, sign_in, try_sign_in, with_server }

with scenarios

test "the administrator from the settings signs in, but only with their password" {
  with_server(() => {
    expect try_sign_in("admin", password_of("admin")).text_at("role") == "administrator"
    expect try_sign_in("admin", "a wrong guess").status() == 401
    expect try_sign_in("nobody", password_of("admin")).status() == 401
  })
}

test "signing out of one suite leaves the others signed in" {
  with_server(() => {
    admin = sign_in("admin")
    (first, second) = (add_person(admin, "ann", add_house(admin, "Soho Sound")), sign_in("ann"))
    expect first.post("/sign-out", "").status() == 204
    expect first.get("/me").status() == 401 and second.get("/me").status() == 200
  })
}

test "a leaver's sessions all end, and stay ended after a restart and a return" {
  with_server(() => {
    admin = sign_in("admin")
    house_id = add_house(admin, "Soho Sound")
    suites = [add_person(admin, "ann", house_id), sign_in("ann"), sign_in("ann")]
    (ann_id, colleague) = (scenes.id_of(suites[0]), add_person(admin, "bo", house_id))

    expect admin.post("/people/{ann_id}/disable", "").status() == 204
    expect suites.all(suite => suite.get("/me").status() == 401)
    expect try_sign_in("ann", password_of("ann")).status() == 403
    expect admin.post("/people/{ann_id}/invite-again", "").status() == 409
    expect admin.get("/people").text_at("items.1.status") == "disabled"

    kill()
    start([])
    expect admin.post("/people/{ann_id}/enable", "").status() == 204
    expect sign_in("ann").get("/me").status() == 200
    expect suites.all(suite => suite.get("/me").status() == 401)
    expect colleague.get("/me").status() == 200
  })
}

test "a sign-in that races with the leaver's removal gives no working session" {
  with_server(() => {
    admin = sign_in("admin")
    ann_id = scenes.id_of(add_person(admin, "ann", add_house(admin, "Soho Sound")))
    replies = simulate(only: [], () => tasks.map_index(2, i => {
      if i == 0 {
        try_sign_in("ann", password_of("ann"))
      } else {
        admin.post("/people/{ann_id}/disable", "")
      }
    }))

    expect replies[1].status() == 204
    expect admin.post("/people/{ann_id}/enable", "").status() == 204
    if replies[0].status() == 200 {
      expect as_user("ann").with_login(replies[0]).get("/me").status() == 401
    }
  })
}

test "only an administrator ends someone else's sessions" {
  with_server(() => {
    admin = sign_in("admin")
    (ann, rae) =
      (add_person(admin, "ann", add_house(admin, "Soho")), add_person(admin, "rae", none))
    for action in ["disable", "enable", "invite-again"] {
      expect rae.post("/people/{scenes.id_of(ann)}/{action}", "").status() == 403
      expect ann.post("/people/{scenes.id_of(rae)}/{action}", "").status() == 403
      expect admin.post("/people/{scenes.id_of(admin)}/{action}", "").status() == 403
      expect admin.post("/people/nobody/{action}", "").status() == 404
    }
  })
}

test "a new password or a new invitation ends every session" {
  with_server(() => {
    admin = sign_in("admin")
    (first, second) = (add_person(admin, "rae", none), sign_in("rae"))
    change = `{"old_password":"the password of rae","new_password":"a better password"}`
    renewed = as_user("rae").with_login(first.post("/change-password", change))
    expect first.get("/me").status() == 401 and second.get("/me").status() == 401

    invitation = admin.post("/people/{scenes.id_of(renewed)}/invite-again", "")
    expect renewed.get("/me").status() == 401
    expect try_sign_in("rae", "a better password").status() == 401
    expect scenes.accept_invitation(invitation, password_of("rae")).status() == 200
    expect sign_in("rae").get("/me").text_at("role") == "reviewer"
  })
}

// Time passes quickest while the server is off.
test "a session lasts thirty days" {
  with_server(() => {
    admin = sign_in("admin")
    for (days, status) in [(29, 200), (2, 401)] {
      kill()
      wait(day * days)
      start([])
      expect admin.get("/me").status() == status
    }
  })
}
