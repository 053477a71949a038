import server/scenarios
import ./scenes { add_person, mix, publish_spec, sign_in, with_portal, with_server }

with scenarios

test "an administrator publishes a version, which everyone can read and nobody can change" {
  with_server(() => {
    admin = sign_in("admin")
    rae = add_person(admin, "rae", none)
    expect publish_spec(rae, "tv").status() == 403
    expect publish_spec(admin, "tv").status() == 201
    expect publish_spec(admin, "tv", -240).status() == 409
    expect scenes.breaks("spec_is_final", "update loudness_spec set target_tenths = -240")
    expect not scenes.is_refused("delete from loudness_spec where version = 'web'")
    expect rae.get("/specs").json_at("items")
      == `[{"version":"tv","target_tenths":-230,"tolerance_tenths":5,"ceiling_tenths":-10}]`
  })
}

test "a spec needs a version, whole tenths and a tolerance that isn't negative" {
  with_server(() => {
    admin = sign_in("admin")
    for body in [
      `{"version":"","target_tenths":-230,"tolerance_tenths":5,"ceiling_tenths":-10}`,
      `{"version":"tv ","target_tenths":-230,"tolerance_tenths":5,"ceiling_tenths":-10}`,
      `{"version":"tv\u00a0","target_tenths":-230,"tolerance_tenths":5,"ceiling_tenths":-10}`,
      `{"version":"tv","target_tenths":-230,"tolerance_tenths":0.5,"ceiling_tenths":-10}`,
      `{"version":"tv","target_tenths":-230,"tolerance_tenths":-5,"ceiling_tenths":-10}`,
      `{"version":"tv","target_tenths":-230,"tolerance_tenths":5,"ceiling_tenths":-1.0}`,
    ] {
      expect admin.post("/specs", body).status() == 400
    }
  })
}

test "a version takes 64 characters" {
  with_portal((portal, episode) => {
    for (version, status) in scenes.texts_around(64) {
      expect publish_spec(portal.admin, version).status() == status
      expect episode.file(mix(version)).status() == status
    }
  })
}

test "a spec's levels go to 10,000 tenths and no further" {
  with_server(() => {
    admin = sign_in("admin")
    for (target, tolerance, ceiling, status) in scenes.levels_at_the_limits {
      sent = json.object()
        .put("version", "{target} {tolerance} {ceiling}")
        .put("target_tenths", target)
        .put("tolerance_tenths", tolerance)
        .put("ceiling_tenths", ceiling)
      expect admin.post("/specs", sent.finish()).status() == status
    }

    expect admin.get("/specs").int_at("items.size") == 2
  })
}

test "a version that's stored can be filed under, even if it couldn't be published now" {
  with_portal((_, episode) => {
    expect not scenes.is_refused(
      "insert into loudness_spec values ('tv' || chr(160), -230, 5, -10)"
    )
    expect episode.file(mix("tv\u{a0}")).status() == 201
  })
}
