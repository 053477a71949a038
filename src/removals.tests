// Removing an episode that was added by mistake.
import csv
import tasks
import server/scenarios { Reply, anonymous, kill, start }
import ./scenes { Portal, add_episode, mix, numbers_in, remove_episode, totals_in, with_portal }

with scenarios

fn Portal.remove(self) -> Reply { remove_episode(@admin, @episode_id) }
fn Portal.numbers(self) -> List<Int> { numbers_in(@rae.get("/seasons/{@season_id}/episodes")) }

test "a removed episode is found nowhere, and no longer holds its season back" {
  with_portal(portal => {
    _ = portal.pass(portal.send(mix()))
    leeds = scenes.add_house(portal.admin, "Leeds")
    cy = scenes.add_person(portal.admin, "cy", leeds)
    slip = Portal {
      ..portal,
      episode_id: add_episode(portal.admin, portal.season_id, 22, leeds).int_at("id"),
    }

    expect totals_in(portal.readiness()) == "1 of 2 false"
    expect slip.remove().status() == 204
    expect totals_in(portal.readiness()) == "1 of 1 true"
    expect numbers_in(portal.readiness()) == [1] and portal.numbers() == [1]
    expect numbers_in(portal.readiness("?reason=missing")).is_empty()
    sheet = csv.rows(portal.rae.get("{portal.readiness_path()}.csv").body, ',')
    expect sheet[1..].map(row => copy row[0]) == ["1"]

    expect cy.get("/seasons").json_at("items") == "[]"
    for reply in [
      cy.get("/seasons/{portal.season_id}/episodes"),
      cy.get(portal.readiness_path()),
      cy.get(slip.reports_path()),
      portal.rae.get(slip.reports_path()),
      cy.post(slip.reports_path(), mix()),
      scenes.move_episode(portal.admin, slip.episode_id, portal.house_id),
      slip.remove(),
    ] {
      expect reply.status() == 404
    }

    kill()
    start([])
    again = add_episode(portal.admin, portal.season_id, 22, leeds)
    expect again.status() == 201 and again.int_at("id") > slip.episode_id
    expect cy.get(slip.reports_path()).status() == 404
  })
}

test "an episode that has a report stays, whatever its verdict" {
  with_portal(portal => {
    (pending, accepted, unrequired, empty) = (
      portal.with_episode(2),
      portal.with_episode(3),
      portal.with_episode(4),
      portal.with_episode(5),
    )
    _ = portal.send_back(portal.send(mix()))
    _ = pending.send(mix())
    _ = portal.pass(accepted.send(mix()))
    _ = unrequired.send(mix("web"))

    for episode in [portal, pending, accepted, unrequired] {
      history = portal.ann.get(episode.reports_path())
      refused = episode.remove()
      expect refused.status() == 409 and refused.text_at("code") == "has_reports"
      expect portal.ann.get(episode.reports_path()).body == history.body
    }

    // Only an episode's own reports hold it.
    expect empty.remove().status() == 204
    expect portal.numbers() == [1, 2, 3, 4]
  })
}

test "a removal needs an administrator and an episode" {
  with_portal(portal => {
    for (person, status) in [(portal.rae, 403), (portal.ann, 403), (anonymous(), 401)] {
      expect remove_episode(person, portal.episode_id).status() == status
    }

    expect remove_episode(portal.admin, 999_999).status() == 404
    expect portal.numbers() == [1]

    // A season with no episodes isn't ready.
    expect portal.remove().status() == 204
    expect totals_in(portal.readiness()) == "0 of 0 false"
  })
}

test "a retry under its key neither brings a removed episode back, nor removes its successor" {
  with_portal(portal => {
    [adder, mover, remover] = ["add", "move", "remove"].map(
      key => portal.admin.with_header("idempotency-key", key)
    ) else panic("there are three")
    id = add_episode(adder, portal.season_id, 22, portal.house_id).int_at("id")
    expect scenes.move_episode(mover, id, portal.house_id).status() == 200
    expect remove_episode(remover, id).status() == 204

    expect add_episode(adder, portal.season_id, 22, portal.house_id).status() == 409
    expect scenes.move_episode(mover, id, portal.house_id).status() == 409
    expect portal.numbers() == [1]

    _ = portal.with_episode(22)
    expect remove_episode(remover, id).status() == 204
    expect portal.numbers() == [1, 22]
  })
}

test "of a first report and a removal at once, only one happens" {
  with_portal(portal => {
    statuses = simulate(only: [], () => tasks.map_index(2, i => {
      if i == 0 { portal.send(mix()).status() } else { portal.remove().status() }
    }))

    if statuses == [201, 409] {
      expect portal.numbers() == [1] and portal.column("standing") == "current"
    } else {
      expect statuses == [404, 204] and portal.numbers().is_empty()
    }
  })
}
