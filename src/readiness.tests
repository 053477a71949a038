import tasks
import server/scenarios { Reply }
import ./scenes {
  TestSeason, add_house, add_person, mix, numbers_in, recut, state_of, states_in, totals_in,
  with_portal,
}

with scenarios

fn TestSeason.state(self) -> Text { state_of(@readiness(), 0) }

// The first episode's current report for the first required version.
fn TestSeason.shown_report(self) -> Text { @readiness().json_at("items.0.required.0.report") }

test "readiness follows what the season requires, which never changes a report" {
  with_portal((portal, _) => {
    season = portal.new_season("New")
    expect season.readiness().body == `{"items":[],"episodes":0,"ready_episodes":0,"ready":false}`

    episode = portal.new_episode(season, 1)
    report = portal.accept(episode.file(mix()))
    expect season.readiness().json_at("items.0")
      == `{"id":2,"season_id":2,"number":1,"title":"Low Tide","house_id":1,`
        + `"ready":false,"reasons":["no_requirements"],"required":[]}`

    season.require_specs(["web", "tv"])
    expect season.state() == "missing"
    expect season.readiness().json_at("items.0.required")
      == `[{"spec_version":"web","report":null},{"spec_version":"tv","report":` + report.body + "}]"

    season.require_specs(["tv"])
    expect season.state() == "ready" and totals_in(season.readiness()) == "1 of 1 true"

    season.require_specs([])
    expect season.state() == "no_requirements" and totals_in(season.readiness()) == "0 of 1 false"
    expect portal.rae.get(episode.reports_path()).json_at("items") == "[{report.body}]"
  })
}

test "each episode has its own reasons, and a waiver counts as accepted" {
  with_portal((portal, episode) => {
    portal.deliver_seven(episode)
    expect states_in(portal.harbor.readiness())
      == ["ready", "pending", "returned", "pending flagged", "ready", "missing", "missing"]
    expect totals_in(portal.harbor.readiness()) == "2 of 7 false"
  })
}

test "only the current report counts, whatever was accepted before it" {
  with_portal((portal, episode) => {
    a = portal.accept(episode.file(mix()))
    expect portal.harbor.state() == "ready"

    b = episode.file(mix("tv", recut))
    expect portal.harbor.state() == "flagged" and portal.harbor.shown_report() == a.body
    _ = portal.send_back(b)
    expect portal.harbor.state() == "ready" and portal.harbor.shown_report() == a.body

    filed = episode.file(mix("tv", recut, range: 81))
    expect portal.harbor.state() == "flagged"
    c = portal.accept(filed)
    expect portal.harbor.state() == "ready" and portal.harbor.shown_report() == c.body

    d = episode.file(mix("tv", recut, range: 82))
    expect portal.harbor.state() == "pending flagged"
    returned = portal.send_back(d)
    expect portal.harbor.state() == "returned" and portal.harbor.shown_report() == returned.body
  })
}

test "two required versions have to be accepted for the same cut" {
  with_portal((portal, episode) => {
    portal.harbor.require_specs(["tv", "web"])
    for (report, when_filed, when_accepted) in [
      (mix(), "missing pending", "missing"),
      (mix("web", recut), "pending flagged cuts_differ", "cuts_differ"),
      (mix("web"), "flagged cuts_differ", "ready"),
    ] {
      filed = episode.file(report)
      expect portal.harbor.state() == when_filed
      _ = portal.accept(filed)
      expect portal.harbor.state() == when_accepted
    }
  })
}

test "a flag under any version holds an episode back, and one episode holds back its season" {
  with_portal((portal, episode) => {
    _ = portal.accept(episode.file(mix()))
    other = episode.file(mix("web"))
    expect other.status() == 201 and portal.harbor.state() == "flagged"
    _ = portal.send_back(other)
    expect portal.harbor.state() == "ready"
      and totals_in(portal.harbor.readiness()) == "1 of 1 true"

    _ = portal.new_episode(portal.harbor, 2)
    expect portal.harbor.state() == "ready"
      and totals_in(portal.harbor.readiness()) == "1 of 2 false"
  })
}

test "a mixer's readiness shows and counts only their own post house's episodes" {
  with_portal((portal, episode) => {
    (admin, path) = (portal.admin, portal.harbor.path("readiness"))
    leeds = add_house(admin, "Leeds")
    expect scenes.add_episode(admin, portal.harbor.id, 2, leeds).status() == 201
    for own in [episode, portal.new_episode(portal.harbor, 3)] {
      _ = portal.accept(own.file(mix()))
    }

    for (person, numbers, totals) in [
      (portal.ann, "1 3", "2 of 2 true"),
      (add_person(admin, "cy", leeds), "2", "0 of 1 false"),
      (portal.rae, "1 2 3", "2 of 3 false"),
    ] {
      page = person.get(path)
      expect numbers_in(page).map(n => "{n}").join(" ") == numbers and totals_in(page) == totals
    }

    expect numbers_in(portal.harbor.readiness("?reason=missing")) == [2]
    expect numbers_in(portal.ann.get("{path}?reason=missing")) == []

    outsider = add_person(admin, "di", add_house(admin, "Leith Post"))
    (hidden, unknown) = (outsider.get(path), outsider.get("/seasons/99/readiness"))
    expect hidden.status() == 404 and unknown.status() == 404 and hidden.body == unknown.body

    scenes.order(admin, "disable", scenes.id_of(portal.ann))
    expect portal.ann.get(path).status() == 401
  })
}

test "a reason lists only the episodes that have it, and leaves the counts alone" {
  with_portal((portal, episode) => {
    portal.deliver_seven(episode)
    expected: List<(Text, List<Int>)> = [
      ("no_requirements", []),
      ("missing", [6, 7]),
      ("returned", [3]),
      ("pending", [2, 4]),
      ("flagged", [4]),
      ("cuts_differ", []),
    ]

    for (reason, numbers) in expected {
      page = portal.harbor.readiness("?reason={reason}")
      expect numbers_in(page) == numbers and totals_in(page) == "2 of 7 false"
    }

    first = portal.harbor.readiness("?reason=pending&limit=1")
    second = portal.harbor.readiness("?reason=pending&limit=1&after={first.text_at("next")}")
    expect numbers_in(first) == [2] and numbers_in(second) == [4] and not second.contains(`"next"`)

    for reason in ["late", "Pending", "ready", "", "pending,missing", "pending&reason=missing"] {
      expect portal.harbor.readiness("?reason={reason}").status() == 400
    }
  })
}

test "a long season is paged by number, and every page counts all of it" {
  set_time_limit(5m)
  with_portal((portal, _) => {
    season = portal.new_season("Long")
    season.require_specs(["tv"])
    for number in reverse 1..=250 {
      episode = portal.new_episode(season, number)
      if number != 250 { _ = portal.accept(episode.file(mix())) }
    }

    var page = season.readiness()
    for (from, to) in [(1, 100), (101, 200), (201, 250)] {
      expect numbers_in(page) == List.filled_by(to - from + 1, i => from + i)
      expect totals_in(page) == "249 of 250 false" and page.contains(`"next"`) == (to < 250)
      if to < 250 { page = season.readiness("?after={page.text_at("next")}") }
    }

    expect numbers_in(season.readiness("?reason=missing")) == [250]
  })
}

test "a reply shows one moment, while a mixer files and an administrator changes what's required" {
  set_time_limit(5m)
  with_portal((portal, episode) => {
    _ = portal.accept(episode.file(mix()))
    replies = simulate(only: [], () => tasks.map_index(3, i => match i {
      0 => portal.harbor.readiness()
      1 => episode.file(mix(range: 81))
      else => scenes.require_specs(portal.admin, portal.harbor.id, ["tv", "web"])
    }))

    page = replies[0]
    verdict = page.text_at("items.0.required.0.report.verdict")
    expect "{page.int_at("items.0.required.size")} {verdict}: {state_of(page, 0)}, {totals_in(page)}" is "1 accepted: ready, 1 of 1 true"
      | "2 accepted: missing, 0 of 1 false" | "1 pending: pending flagged, 0 of 1 false"
      | "2 pending: missing pending flagged, 0 of 1 false"
    expect portal.harbor.state() == "missing pending flagged"
  })
}
