// Removing an episode that was added by mistake.
import csv
import tasks
import server/scenarios { Reply, anonymous, kill, start }
import ./scenes {
  Portal, TestEpisode, TestSeason, add_episode, mix, numbers_in, remove_episode, totals_in,
  with_portal,
}

with scenarios

fn Portal.remove(self, episode: TestEpisode) -> Reply { remove_episode(@admin, episode.id) }
fn TestSeason.numbers(self) -> List<Int> { numbers_in(@get("episodes")) }

test "a removed episode is found nowhere, and no longer holds its season back" {
  with_portal((portal, episode) => {
    _ = portal.accept(episode.file(mix()))
    leeds = scenes.add_house(portal.admin, "Leeds")
    cy = scenes.add_person(portal.admin, "cy", leeds)
    id = add_episode(portal.admin, portal.harbor.id, 22, leeds).int_at("id")
    slip = TestEpisode { id, mixer: cy, reviewer: portal.rae }

    expect totals_in(portal.harbor.readiness()) == "1 of 2 false"
    expect portal.remove(slip).status() == 204
    expect totals_in(portal.harbor.readiness()) == "1 of 1 true"
    expect numbers_in(portal.harbor.readiness()) == [1] and portal.harbor.numbers() == [1]
    expect numbers_in(portal.harbor.readiness("?reason=missing")).is_empty()
    sheet = csv.rows(portal.harbor.get("readiness.csv").body, ',')
    expect sheet[1..].map(row => copy row[0]) == ["1"]

    expect cy.get("/seasons").json_at("items") == "[]"
    for reply in [
      cy.get(portal.harbor.path("episodes")),
      cy.get(portal.harbor.path("readiness")),
      cy.get(slip.reports_path()),
      portal.rae.get(slip.reports_path()),
      slip.file(mix()),
      scenes.move_episode(portal.admin, slip.id, portal.house_id),
      portal.remove(slip),
    ] {
      expect reply.status() == 404
    }

    kill()
    start([])
    again = add_episode(portal.admin, portal.harbor.id, 22, leeds)
    expect again.status() == 201 and again.int_at("id") > slip.id
    expect cy.get(slip.reports_path()).status() == 404
  })
}

test "an episode that has a report stays, whatever its verdict" {
  with_portal((portal, episode) => {
    [pending, accepted, unrequired, empty] =
      List.filled_by(4, i => portal.new_episode(portal.harbor, i + 2)) else panic("there are four")
    _ = portal.send_back(episode.file(mix()))
    _ = pending.file(mix())
    _ = portal.accept(accepted.file(mix()))
    _ = unrequired.file(mix("web"))

    for held in [episode, pending, accepted, unrequired] {
      history = portal.ann.get(held.reports_path())
      refused = portal.remove(held)
      expect refused.status() == 409 and refused.text_at("code") == "has_reports"
      expect portal.ann.get(held.reports_path()).body == history.body
    }

    // Only an episode's own reports hold it.
    expect portal.remove(empty).status() == 204
    expect portal.harbor.numbers() == [1, 2, 3, 4]
  })
}

test "a removal needs an administrator and an episode" {
  with_portal((portal, episode) => {
    for (person, status) in [(portal.rae, 403), (portal.ann, 403), (anonymous(), 401)] {
      expect remove_episode(person, episode.id).status() == status
    }

    expect remove_episode(portal.admin, 999_999).status() == 404
    expect portal.harbor.numbers() == [1]

    // A season with no episodes isn't ready.
    expect portal.remove(episode).status() == 204
    expect totals_in(portal.harbor.readiness()) == "0 of 0 false"
  })
}

test "a retry under its key neither brings a removed episode back, nor removes its successor" {
  with_portal((portal, _) => {
    [adder, mover, remover] = ["add", "move", "remove"].map(
      key => portal.admin.with_header("idempotency-key", key)
    ) else panic("there are three")
    id = add_episode(adder, portal.harbor.id, 22, portal.house_id).int_at("id")
    expect scenes.move_episode(mover, id, portal.house_id).status() == 200
    expect remove_episode(remover, id).status() == 204

    expect add_episode(adder, portal.harbor.id, 22, portal.house_id).status() == 409
    expect scenes.move_episode(mover, id, portal.house_id).status() == 409
    expect portal.harbor.numbers() == [1]

    _ = portal.new_episode(portal.harbor, 22)
    expect remove_episode(remover, id).status() == 204
    expect portal.harbor.numbers() == [1, 22]
  })
}

test "of a first report and a removal at once, only one happens" {
  with_portal((portal, episode) => {
    statuses = simulate(only: [], () => tasks.map_index(2, i => {
      if i == 0 { episode.file(mix()).status() } else { portal.remove(episode).status() }
    }))

    if statuses == [201, 409] {
      expect portal.harbor.numbers() == [1] and episode.column("standing") == "current"
    } else {
      expect statuses == [404, 204] and portal.harbor.numbers().is_empty()
    }
  })
}
