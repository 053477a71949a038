// Moving an episode to another post house.
import csv
import tasks
import server/scenarios { Reply, TestClient, kill, start }
import ./scenes {
  Portal, TestEpisode, TestSeason, mix, move_episode, numbers_in, states_in, totals_in, with_portal,
}

with scenarios

data House { id: Int, mixer: TestClient }
data Houses { soho: House, leeds: House, bath: House }

fn open_house(admin: TestClient, name: Str) -> House {
  id = scenes.add_house(admin, name)
  House { id, mixer: scenes.add_person(admin, name.lower_ascii(), id) }
}

// The episode starts at Soho, and each house's mixer is signed in.
fn with_houses(scene: fn(Portal, TestEpisode, Houses)) {
  with_portal((portal, episode) => {
    soho = House { id: portal.house_id, mixer: portal.ann }
    (leeds, bath) = (open_house(portal.admin, "Leeds"), open_house(portal.admin, "Bath"))
    scene(portal, episode, Houses { soho, leeds, bath })
  })
}

fn Portal.move(self, episode: TestEpisode, house: House) -> Reply {
  move_episode(@admin, episode.id, house.id)
}

// The ids of the houses whose mixers reach the episode. The others have to get 404.
fn TestEpisode.holders(self, houses: Houses) -> List<Int> {
  [houses.soho, houses.leeds, houses.bath].filter_map(house => {
    status = house.mixer.get(@reports_path()).status()
    expect status is 200 | 404
    if status == 200 { house.id } else { none }
  })
}

fn TestSeason.houses_in(self, sheet: Str) -> List<Text> {
  rows = csv.rows(@get(sheet).body, ',')
  expect rows[0][2] == "post_house"
  rows[1..].map(row => copy row[2])
}

test "a moved episode is its new house's to deliver" {
  with_houses((portal, episode, houses) => {
    leeds = houses.leeds
    moved = portal.move(episode, leeds)
    expect moved.status() == 200
    expect moved.body == `{"id":1,"season_id":1,"number":1,"title":"Low Tide","house_id":2}`
    expect leeds.mixer.get("/seasons").int_at("items.0.id") == portal.harbor.id
    for person in [leeds.mixer, portal.rae] {
      expect person.get(portal.harbor.path("episodes")).json_at("items") == "[{moved.body}]"
    }

    expect leeds.mixer.get(episode.reports_path()).json_at("items") == "[]"
    filed = leeds.mixer.post(episode.reports_path(), mix())
    expect scenes.outcome_of(filed) == "201 current passing unflagged pending"

    _ = portal.accept(filed)
    expect totals_in(portal.harbor.readiness()) == "1 of 1 true"
    expect portal.harbor.readiness().int_at("items.0.house_id") == leeds.id
    expect portal.harbor.houses_in("reports.csv") == ["Leeds"]
    expect portal.harbor.houses_in("readiness.csv") == ["Leeds"]
    expect portal.ann.get("/reports/{filed.int_at("id")}").status() == 404
  })
}

test "the old house loses the episode, and the season if that was its last there" {
  with_houses((portal, episode, houses) => {
    expect portal.move(episode, houses.leeds).status() == 200
    expect portal.ann.get("/seasons").json_at("items") == "[]"
    for path in [
      portal.harbor.path("episodes"),
      portal.harbor.path("readiness"),
      episode.reports_path(),
    ] {
      expect portal.ann.get(path).status() == 404
    }

    expect episode.file(mix()).status() == 404
    expect episode.column("id") == ""
  })
}

test "a move changes no other episode, or what the season requires" {
  with_houses((portal, _, houses) => {
    (second, _) = (portal.new_episode(portal.harbor, 2), portal.new_episode(portal.harbor, 3))
    before = portal.harbor.readiness()
    expect portal.move(second, houses.leeds).status() == 200

    at_soho = portal.ann.get(portal.harbor.path("readiness"))
    expect numbers_in(at_soho) == [1, 3] and at_soho.int_at("episodes") == 2
    at_leeds = houses.leeds.mixer.get(portal.harbor.path("readiness"))
    expect numbers_in(at_leeds) == [2] and at_leeds.int_at("episodes") == 1
    expect states_in(at_leeds) == ["missing"]

    after = portal.harbor.readiness()
    expect numbers_in(after) == [1, 2, 3]
    for at in [0, 2] {
      expect after.json_at("items.{at}") == before.json_at("items.{at}")
    }

    expect portal.harbor.houses_in("readiness.csv") == ["Soho Sound", "Leeds", "Soho Sound"]
    expect portal.rae.get("/seasons").json_at("items.0.required_specs") == `["tv"]`
  })
}

test "an episode can be moved to the house that it has, moved on, and moved back" {
  with_houses((portal, episode, houses) => {
    at_first = portal.harbor.get("episodes").json_at("items.0")
    for house in [houses.soho, houses.leeds, houses.bath, houses.soho] {
      moved = portal.move(episode, house)
      expect moved.status() == 200 and moved.int_at("house_id") == house.id
      expect (moved.body == at_first) == (house.id == houses.soho.id)
      expect episode.holders(houses) == [house.id]
    }

    expect episode.file(mix()).status() == 201
  })
}

test "a move needs an administrator, an episode and a post house, and a refusal changes nothing" {
  with_houses((portal, episode, houses) => {
    for body in [
      `{}`,
      `{"house_id":999999}`,
      `{"house_id":9223372036854775807}`,
      `{"house_id":-1}`,
      `{"house_id":null}`,
      `{"house_id":"Leeds"}`,
    ] {
      reply = portal.admin.post("/episodes/{episode.id}/move", body)
      expect reply.status() == 400 and reply.text_at("field") == "house_id"
    }

    expect move_episode(portal.admin, 999_999, houses.leeds.id).status() == 404
    for person in [portal.rae, portal.ann, houses.leeds.mixer] {
      expect move_episode(person, episode.id, houses.leeds.id).status() == 403
    }

    expect portal.admin.post("/sign-out", "").status() == 204
    expect portal.move(episode, houses.leeds).status() == 401
    expect episode.holders(houses) == [houses.soho.id]
  })
}

test "an episode that has a report stays, so no other house sees it, whatever its verdict" {
  with_houses((portal, episode, houses) => {
    [returned, accepted, unrequired, empty] =
      List.filled_by(4, i => portal.new_episode(portal.harbor, i + 2)) else panic("there are four")
    _ = episode.file(mix())
    _ = portal.send_back(returned.file(mix()))
    _ = portal.accept(accepted.file(mix()))
    _ = unrequired.file(mix("web"))

    for held in [episode, returned, accepted, unrequired] {
      history = portal.ann.get(held.reports_path())
      refused = portal.move(held, houses.leeds)
      expect refused.status() == 409 and refused.text_at("code") == "has_reports"
      expect move_episode(portal.admin, held.id, 999_999).status() == 400
      expect portal.move(held, houses.soho).status() == 200

      expect held.holders(houses) == [houses.soho.id]
      expect portal.ann.get(held.reports_path()).body == history.body
      expect houses.leeds.mixer.get("/reports/{history.int_at("items.0.id")}").status() == 404
    }

    // Only an episode's own reports hold it.
    expect portal.move(empty, houses.leeds).status() == 200
  })
}

test "of two moves at once, both get 200 and one stays, even after a restart" {
  with_houses((portal, episode, houses) => {
    (admins, ids) = ([portal.admin, scenes.add_admin("admin2")], [houses.leeds.id, houses.bath.id])
    replies =
      simulate(only: [], () => tasks.map_index(2, i => move_episode(admins[i], episode.id, ids[i])))

    for i, reply in replies {
      expect reply.status() == 200 and reply.int_at("house_id") == ids[i]
    }

    holders = episode.holders(houses)
    expect ids.any(id => holders == [id])
    kill()
    start([])
    expect episode.holders(houses) == holders
  })
}

test "of a first report and a move at once, only one happens" {
  with_houses((portal, episode, houses) => {
    statuses = simulate(only: [], () => tasks.map_index(2, i => {
      if i == 0 {
        episode.file(mix()).status()
      } else {
        portal.move(episode, houses.leeds).status()
      }
    }))

    if statuses == [201, 409] {
      expect episode.holders(houses) == [houses.soho.id] and episode.column("standing") == "current"
    } else {
      expect statuses == [404, 200]
      expect episode.holders(houses) == [houses.leeds.id] and episode.column("standing") == ""
    }
  })
}

test "a retry under its key never undoes a later move" {
  with_houses((portal, episode, houses) => {
    admin = portal.admin.with_header("idempotency-key", "to Leeds")
    first = move_episode(admin, episode.id, houses.leeds.id)
    again = move_episode(admin, episode.id, houses.leeds.id)
    expect again.status() == 200 and again.body == first.body

    expect portal.move(episode, houses.bath).status() == 200
    expect move_episode(admin, episode.id, houses.leeds.id).status() == 409
    expect episode.holders(houses) == [houses.bath.id]
  })
}

test "adding an episode again under its key doesn't bring it back from its new house" {
  with_houses((portal, _, houses) => {
    admin = portal.admin.with_header("idempotency-key", "second episode")
    id = scenes.add_episode(admin, portal.harbor.id, 2, houses.soho.id).int_at("id")
    expect move_episode(portal.admin, id, houses.leeds.id).status() == 200
    expect scenes.add_episode(admin, portal.harbor.id, 2, houses.soho.id).status() == 409
    expect portal.harbor.houses_in("readiness.csv") == ["Soho Sound", "Leeds"]
  })
}
