import tasks
import server/scenarios { TestClient, kill, start }
import ./scenes { add_house, add_person, require_specs, sign_in, with_portal, with_server }

with scenarios

test "a reviewer sees every episode, and a mixer only their own house's" {
  with_server(() => {
    admin = sign_in("admin")
    (soho, leith) = (add_house(admin, "Soho Sound"), add_house(admin, "Leith Post"))
    (ann, rae) = (add_person(admin, "ann", soho), add_person(admin, "rae", none))
    (shared_season, secret_season) =
      (scenes.add_season(admin, "Harbor"), scenes.add_season(admin, "Secret"))
    for (season, number, house) in [
      (shared_season, 2, soho),
      (shared_season, 1, leith),
      (secret_season, 1, leith),
    ] {
      expect scenes.add_episode(admin, season, number, house).status() == 201
    }

    expect rae.get("/seasons").int_at("items.size") == 2
    all_episodes = rae.get("/seasons/{shared_season}/episodes")
    expect all_episodes.int_at("items.size") == 2 and all_episodes.int_at("items.0.number") == 1

    expect ann.get("/seasons").int_at("items.size") == 1
    own_episodes = ann.get("/seasons/{shared_season}/episodes")
    expect own_episodes.int_at("items.size") == 1 and own_episodes.int_at("items.0.number") == 2
    expect ann.get("/seasons/{secret_season}/episodes").status() == 404
  })
}

test "an episode needs an administrator, a season, a post house and a free number" {
  with_server(() => {
    admin = sign_in("admin")
    (house, season) = (add_house(admin, "Soho Sound"), scenes.add_season(admin, "Harbor"))
    expect admin.post("/seasons", `{"series":"Harbor","number":1}`).status() == 409
    expect scenes.add_episode(add_person(admin, "rae", none), season, 1, house).status() == 403
    expect scenes.add_episode(admin, season + 1, 1, house).status() == 404
    expect scenes.add_episode(admin, season, 1, house + 1).status() == 400
    expect scenes.add_episode(admin, season, 1, house).status() == 201
    expect scenes.add_episode(admin, season, 1, house).status() == 409
  })
}

test "a title, a series or a post house's name takes 200 characters, and can't be blank" {
  with_server(() => {
    admin = sign_in("admin")
    (house, season) = (add_house(admin, "Soho Sound"), scenes.add_season(admin, "Harbor"))
    for (text, status) in scenes.texts_around(200) {
      expect admin.post("/houses", json.object().put("name", text).finish()).status() == status
      expect admin.post("/seasons", json.object().put("series", text).put("number", 1).finish())
          .status()
        == status
      expect scenes.add_episode(admin, season, text.size, house, text).status() == status
    }
  })
}

test "a season's or an episode's number is from 0 to 1,000,000" {
  with_portal((portal, _) => {
    for number in [0, 1_000_000, -1, 1_000_001] {
      season = json.object().put("series", "Other").put("number", number).finish()
      for reply in [
        portal.admin.post("/seasons", season),
        scenes.add_episode(portal.admin, portal.harbor.id, number, portal.house_id),
      ] {
        if number is 0 | 1_000_000 {
          expect reply.status() == 201
        } else {
          expect scenes.refusal_in(reply) == "400 number"
        }
      }
    }
  })
}

// What the first season requires, as JSON.
fn required_as_seen_by(person: TestClient) -> Text {
  person.get("/seasons").json_at("items.0.required_specs")
}

test "a season starts with no required specs, and each list replaces the last, in its own order" {
  with_portal((portal, _) => {
    added = portal.admin.post("/seasons", `{"series":"Other","number":1}`)
    expect added.json_at("required_specs") == "[]"

    lists: List<List<Text>> = [["web", "tv"], ["tv", "web"], ["web"], [], ["tv"]]
    for versions in lists {
      reply = require_specs(portal.admin, portal.harbor.id, versions)
      expect reply.status() == 200 and reply.text_at("series") == "Harbor"
      expect reply.json_at("required_specs") == json.encode(versions)
      expect required_as_seen_by(portal.ann) == json.encode(versions)
      expect portal.rae.get("/seasons").json_at("items.1.required_specs") == "[]"
    }
  })
}

test "a season takes ten published versions, each once, and a refusal changes nothing" {
  with_portal((portal, _) => {
    // These would break an array that was written out as text.
    odd: List<Text> = ["NULL", "a,b", `{"c"}`, `d\e`, "f g", "'", "🎧", "1", "\{}"]
    for version in odd {
      expect scenes.publish_spec(portal.admin, version).status() == 201
    }

    ten = odd + ["tv"]
    expect require_specs(portal.admin, portal.harbor.id, ten).status() == 200

    refused: List<List<Text>> = [
      ten + ["web"],
      ["tv", "tv"],
      ["tv", "web", "tv"],
      ["TV"],
      ["web", "tv "],
      [""],
      ["t\u{0}"],
    ]
    for versions in refused {
      reply = require_specs(portal.admin, portal.harbor.id, versions)
      expect reply.status() == 400 and reply.text_at("field") == "versions"
    }

    for body in [`{}`, `{"versions":null}`, `{"versions":"tv"}`] {
      reply = portal.admin.post(portal.harbor.path("required-specs"), body)
      expect reply.status() == 400 and reply.text_at("field") == "versions"
    }

    for person in [portal.ann, portal.rae] {
      expect require_specs(person, portal.harbor.id, ["tv"]).status() == 403
    }

    expect require_specs(portal.admin, 99, ["tv"]).status() == 404
    expect required_as_seen_by(portal.rae) == json.encode(ten)
  })
}

test "of two lists that are required at once, one stays whole, even after a restart" {
  with_portal((portal, _) => {
    admins = [portal.admin, scenes.add_admin("admin2")]
    lists: List<List<Text>> = [["tv", "web"], ["web"]]
    replies = simulate(
      only: [],
      () => tasks.map_index(2, i => require_specs(admins[i], portal.harbor.id, lists[i])),
    )

    for i, reply in replies {
      expect reply.status() == 200 and reply.json_at("required_specs") == json.encode(lists[i])
    }

    kept = required_as_seen_by(portal.rae)
    expect lists.any(versions => json.encode(versions) == kept)
    kill()
    start([])
    expect required_as_seen_by(portal.rae) == kept
  })
}
