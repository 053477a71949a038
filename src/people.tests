import server/scenarios { anonymous }
import ./scenes { accept_invitation, add_person, password_of, sign_in, try_sign_in, with_server }

with scenarios

test "an invited mixer chooses a password once, and then signs in" {
  with_server(() => {
    admin = sign_in("admin")
    house_id = scenes.add_house(admin, "Soho Sound")
    invitation = scenes.invite(admin, "ann", house_id)
    expect admin.get("/people").text_at("items.1.status") == "invited"

    expect accept_invitation(invitation, password_of("ann")).status() == 200
    expect accept_invitation(invitation, "someone else's choice").status() == 403
    expect try_sign_in("ann", password_of("ann")).text_at("role") == "mixer"

    first = admin.get("/people?limit=1")
    second = admin.get("/people?limit=1&after={first.text_at("next")}")
    expect second.text_at("items.0.status") == "active"
    expect second.int_at("items.0.house_id") == house_id
  })
}

test "only an administrator manages post houses and people" {
  with_server(() => {
    admin = sign_in("admin")
    house_id = scenes.add_house(admin, "Soho Sound")
    expect admin.get("/houses").text_at("items.0.name") == "Soho Sound"
    expect anonymous().get("/people").status() == 401
    for person in [add_person(admin, "ann", house_id), add_person(admin, "rae", none)] {
      expect person.get("/people").status() == 403 and person.get("/houses").status() == 403
      expect person.post("/houses", `{"name":"Mine"}`).status() == 403
      expect scenes.invite(person, "friend", house_id).status() == 403
    }
  })
}

test "a name is used once, even before its invitation is accepted" {
  with_server(() => {
    admin = sign_in("admin")
    house_id = scenes.add_house(admin, "Soho Sound")
    expect admin.post("/houses", `{"name":"Soho Sound"}`).status() == 409

    invitations = [scenes.invite(admin, "ann", house_id), scenes.invite(admin, "rae", none)]
    for name in ["Ann", "rae", "admin"] {
      expect scenes.invite(admin, name, house_id).status() == 409
      expect scenes.invite(admin, name, none).status() == 409
    }

    expect accept_invitation(invitations[0], password_of("ann")).text_at("role") == "mixer"
    expect accept_invitation(invitations[1], password_of("rae")).text_at("role") == "reviewer"
  })
}

test "an invitation has to fit its role" {
  with_server(() => {
    admin = sign_in("admin")
    _ = scenes.add_house(admin, "Soho Sound")
    for body in [
      `{"name":"ann","role":"mixer"}`,
      `{"name":"ann","role":"mixer","house_id":99}`,
      `{"name":"ann","role":"reviewer","house_id":1}`,
      `{"name":"ann","role":"administrator"}`,
    ] {
      expect admin.post("/people", body).status() == 400
    }

    expect admin.get("/people").int_at("items.size") == 1
  })
}
