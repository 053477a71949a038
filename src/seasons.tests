import server/scenarios
import ./scenes { add_house, add_person, sign_in, with_server }

with scenarios

test "a reviewer sees every episode, and a mixer only their own house's" {
  with_server(() => {
    admin = sign_in("admin")
    (soho, leith) = (add_house(admin, "Soho Sound"), add_house(admin, "Leith Post"))
    (ann, rae) = (add_person(admin, "ann", soho), add_person(admin, "rae", none))
    (shared_season, secret_season) =
      (scenes.add_season(admin, "Harbor"), scenes.add_season(admin, "Secret"))
    for (season, number, house) in [
      (shared_season, 2, soho),
      (shared_season, 1, leith),
      (secret_season, 1, leith),
    ] {
      expect scenes.add_episode(admin, season, number, house).status() == 201
    }

    expect rae.get("/seasons").int_at("items.size") == 2
    all_episodes = rae.get("/seasons/{shared_season}/episodes")
    expect all_episodes.int_at("items.size") == 2 and all_episodes.int_at("items.0.number") == 1

    expect ann.get("/seasons").int_at("items.size") == 1
    own_episodes = ann.get("/seasons/{shared_season}/episodes")
    expect own_episodes.int_at("items.size") == 1 and own_episodes.int_at("items.0.number") == 2
    expect ann.get("/seasons/{secret_season}/episodes").status() == 404
  })
}

test "an episode needs an administrator, a season, a post house and a free number" {
  with_server(() => {
    admin = sign_in("admin")
    (house, season) = (add_house(admin, "Soho Sound"), scenes.add_season(admin, "Harbor"))
    expect admin.post("/seasons", `{"series":"Harbor","number":1}`).status() == 409
    expect scenes.add_episode(add_person(admin, "rae", none), season, 1, house).status() == 403
    expect scenes.add_episode(admin, season + 1, 1, house).status() == 404
    expect scenes.add_episode(admin, season, 1, house + 1).status() == 400
    expect scenes.add_episode(admin, season, 1, house).status() == 201
    expect scenes.add_episode(admin, season, 1, house).status() == 409
  })
}

test "a title, a series or a post house's name takes 200 characters, and can't be blank" {
  with_server(() => {
    admin = sign_in("admin")
    (house, season) = (add_house(admin, "Soho Sound"), scenes.add_season(admin, "Harbor"))
    for (text, status) in scenes.texts_around(200) {
      expect admin.post("/houses", json.object().put("name", text).finish()).status() == status
      expect admin.post("/seasons", json.object().put("series", text).put("number", 1).finish())
          .status()
        == status
      expect scenes.add_episode(admin, season, text.size, house, text).status() == status
    }
  })
}
