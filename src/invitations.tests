// What becomes of a code when the administrator who made it is disabled.
import server/scenarios { Reply, TestClient }
import ./scenes { accept_invitation, id_of, invite, password_of, sign_in, with_server }

with scenarios

fn invite_again(admin: TestClient, id: Str) -> Reply { admin.post("/people/{id}/invite-again", "") }

fn order(admin: TestClient, action: Str, id: Str) {
  expect admin.post("/people/{id}/{action}", "").status() == 204
}

fn status_of(admin: TestClient, name: Str) -> Text {
  page = admin.get("/people")
  at = List.filled_by(page.int_at("items.size"), i => page.text_at("items.{i}.name")).find(name)
  page.text_at("items.{at else panic("they're listed")}.status")
}

test "disabling an administrator ends their unused codes for good, and nothing else" {
  with_server(() => {
    (kim, lee) = (scenes.add_admin("kim"), scenes.add_admin("lee"))
    (lee_id, rae_id) = (id_of(lee), id_of(scenes.add_person(kim, "rae", none)))
    for_rae = invite_again(lee, rae_id)
    for_bo = invite(lee, "bo", scenes.add_house(kim, "Soho"))
    spent = invite(lee, "cy", none)
    expect accept_invitation(spent, password_of("cy")).status() == 200
    cy = sign_in("cy")
    for_di = invite_again(kim, invite(lee, "di", none).text_at("id"))

    for action in ["disable", "enable"] {
      order(kim, action, lee_id)
      for (name, code) in [("rae", for_rae), ("bo", for_bo)] {
        for password in [password_of(name)[..], "short"] {
          refusal = accept_invitation(code, password)
          expect refusal.status() == 403 and refusal.body == accept_invitation(spent, password).body
        }

        expect status_of(kim, name) == "invited"
        expect scenes.try_sign_in(name, password_of(name)).status() == 401
      }

      expect cy.get("/me").status() == 200
      if action == "disable" {
        expect accept_invitation(for_di, password_of("di")).status() == 200
      }
    }

    expect accept_invitation(invite_again(kim, rae_id), password_of("rae")).status() == 200

    // Lee's new codes work, and bring no old one back.
    newer = invite(sign_in("lee"), "eve", none)
    expect accept_invitation(for_bo, password_of("bo")).status() == 403
    expect accept_invitation(newer, password_of("eve")).status() == 200
  })
}
