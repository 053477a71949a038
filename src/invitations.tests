// What becomes of a code when the administrator who made it is disabled.
import tasks
import server/scenarios { Reply, TestClient, kill, start }
import ./scenes {
  accept_invitation, id_of, invite, invite_again, order, password_of, sign_in, status_of, try_order,
  with_server,
}

with scenarios

test "disabling an administrator ends their unused codes for good, and nothing else" {
  with_server(() => {
    (kim, lee) = (scenes.add_admin("kim"), scenes.add_admin("lee"))
    (lee_id, rae_id) = (id_of(lee), id_of(scenes.add_person(kim, "rae", none)))
    for_rae = invite_again(lee, rae_id)
    for_bo = invite(lee, "bo", scenes.add_house(kim, "Soho"))
    spent = invite(lee, "cy", none)
    expect accept_invitation(spent, password_of("cy")).status() == 200
    cy = sign_in("cy")
    for_di = invite_again(kim, invite(lee, "di", none).text_at("id"))

    for action in ["disable", "enable"] {
      order(kim, action, lee_id)
      for (name, code) in [("rae", for_rae), ("bo", for_bo)] {
        for password in [password_of(name)[..], "short"] {
          refusal = accept_invitation(code, password)
          expect refusal.status() == 403 and refusal.body == accept_invitation(spent, password).body
        }

        expect status_of(kim, name) == "invited"
        expect scenes.try_sign_in(name, password_of(name)).status() == 401
      }

      expect cy.get("/me").status() == 200
      if action == "disable" {
        expect accept_invitation(for_di, password_of("di")).status() == 200
      }
    }

    expect accept_invitation(invite_again(kim, rae_id), password_of("rae")).status() == 200

    // Lee's new codes work, and bring no old one back.
    newer = invite(sign_in("lee"), "eve", none)
    expect accept_invitation(for_bo, password_of("bo")).status() == 403
    expect accept_invitation(newer, password_of("eve")).status() == 200
  })
}

// An older build made codes in the same way, but kept no record of them.
fn invite_as_older_build(admin: TestClient, name: Str) -> Reply {
  code = invite(admin, name, none)
  expect not scenes.is_refused("delete from invitation where member_id = {code.text_at("id")}")
  code
}

test "a code whose maker isn't known ends when any administrator is disabled, and nobody else" {
  with_server(() => {
    (kim, lee_id) = (sign_in("admin"), id_of(scenes.add_admin("lee")))
    (prompt, late) = (invite_as_older_build(kim, "bo"), invite_as_older_build(kim, "cy"))
    renewed = invite_again(kim, invite_as_older_build(kim, "di").text_at("id"))
    order(kim, "disable", id_of(scenes.add_person(kim, "rae", none)))
    order(kim, "disable", id_of(scenes.add_person(kim, "ann", scenes.add_house(kim, "Soho"))))
    expect try_order(kim, "disable", id_of(kim)).status() == 403
    expect accept_invitation(prompt, password_of("bo")).status() == 200

    for action in ["disable", "enable"] {
      order(kim, action, lee_id)
      expect accept_invitation(late, password_of("cy")).status() == 403
    }

    expect accept_invitation(renewed, password_of("di")).status() == 200
    expect sign_in("bo").get("/me").status() == 200
  })
}

test "an older build's codes end at the upgrade if an administrator is disabled by then" {
  (role, is_disabled, status) = each((2, true, 403), (2, false, 200), (1, true, 200))
  lee: Sql = """
    insert into st_member (id, name, login_name, stamp, role, disabled)
    values ('m1', 'lee', 'lee', 'a hash', {role}, {is_disabled})
    """
  scenes.with_upgraded_server(:before_tenures, [lee], () => {
    admin = sign_in("admin")
    (older, newer) = (invite_as_older_build(admin, "bo"), invite(admin, "cy", none))
    expect accept_invitation(older, password_of("bo")).status() == status
    expect accept_invitation(newer, password_of("cy")).status() == 200
  })
}

type Choice = Int where 0 <= it <= 1
type Pick = Int where 0 <= it <= 7

type Step =
  | invite(by: Choice, person: Choice)
  | use_code(Pick)
  | dismiss(Choice)
  | bring_back(Choice)
  | suspend_person(Choice)
  | crash

type Steps = List<Step> where it.size <= 14

data Code { reply: Reply, maker: Choice, owner: Choice, is_live: Bool = true }

const makers: List<Text> = ["kim", "lee"]
const owners: List<Text> = ["bo", "cy"]

// A code works once, until its owner has a newer one, or its owner or its maker is disabled.
fn try_code(edit code: Code) {
  status = accept_invitation(code.reply, password_of(owners[code.owner])).status()
  expect status == if code.is_live { 200 } else { 403 }
  code.is_live = false
}

fn play(steps: [Step]) {
  with_server(() => {
    chief = sign_in("admin")
    var admins = makers.map(name => scenes.add_admin(name)), is_enabled = [true; 2]
    maker_ids = admins.map(id_of)
    var codes = List.filled_by(2, i => {
      Code { reply: invite(admins[i], owners[i], none), maker: i, owner: i }
    })

    owner_ids = codes.map(code => code.reply.text_at("id"))
    for step in steps {
      match step {
        :invite(maker, owner) => {
          reply = invite_again(admins[maker], owner_ids[owner])
          expect reply.status() == if is_enabled[maker] { 201 } else { 401 }
          if not is_enabled[maker] { continue }
          for edit code in codes { code.is_live = code.is_live and code.owner != owner }

          codes.push(Code { reply, maker, owner })
        }
        :use_code(pick) => try_code(edit codes[pick % codes.size])
        :dismiss(maker) => {
          order(chief, "disable", maker_ids[maker])
          is_enabled[maker] = false
          for edit code in codes { code.is_live = code.is_live and code.maker != maker }
        }
        :bring_back(maker) => {
          order(chief, "enable", maker_ids[maker])
          is_enabled[maker] = true
          admins[maker] = sign_in(makers[maker])
        }
        :suspend_person(owner) => {
          for action in ["disable", "enable"] { order(chief, action, owner_ids[owner]) }

          for edit code in codes { code.is_live = code.is_live and code.owner != owner }
        }
        :crash => {
          kill()
          start([])
        }
      }
    }

    for edit code in codes { try_code(edit code) }
  })
}

test "whatever administrators do, a code works exactly until something ends it" (steps: Steps) {
  set_time_limit(5m)
  play(steps)
}

test "an administrator who is disabled twice loses the codes of both their terms" {
  play([:dismiss(1), :bring_back(1), :invite(1, 0), :crash, :dismiss(1), :bring_back(1)])
}

test "a code that's made while its maker is being disabled doesn't work" {
  with_server(() => {
    (kim, lee) = (scenes.add_admin("kim"), scenes.add_admin("lee"))
    if each(true, false) { _ = invite(lee, "earlier", none) }

    lee_id = id_of(lee)
    replies = simulate(only: [], () => tasks.map_index(2, i => {
      if i == 0 { invite(lee, "bo", none) } else { try_order(kim, "disable", lee_id) }
    }))

    expect replies[1].status() == 204
    if replies[0].status() != 401 {
      expect accept_invitation(replies[0], password_of("bo")).status() == 403
    }
  })
}

test "no code is used after its maker's disabling has been answered" {
  with_server(() => {
    (kim, lee) = (scenes.add_admin("kim"), scenes.add_admin("lee"))
    (lee_id, code) = (id_of(lee), invite(lee, "bo", none))
    seen = simulate(only: [], () => tasks.map_index(2, i => {
      if i == 0 {
        return "{accept_invitation(code, password_of("bo")).status()}"
      }

      order(kim, "disable", lee_id)
      status_of(kim, "bo") else "not listed"
    }))

    expect seen == ["200", "active"] or seen == ["403", "invited"]
    expect status_of(kim, "bo") == seen[1]
  })
}
