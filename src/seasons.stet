// An administrator sets up each season, and says which specs it requires and which post house
// delivers each of its episodes.
import error
import json { Json }
import sql { Row }
import server/db { Page, Tx }
import server/http { Created, Request }
import server/row_ids { Id }
import server/verbs { Verbs }
import ./access { Administrator, Episodes, Season, Viewer }
import ./houses
import ./inputs { Name, Paging }
import ./ledger
import ./specs

pub fn add_routes(edit router: http.Router<Text>) {
  router.change("POST /seasons", add_season)
  router.read("GET /seasons", list_seasons)
  router.change("POST /seasons/:id/required-specs", set_requirements)
  router.change("POST /seasons/:id/episodes", add_episode)
  router.read("GET /seasons/:id/episodes", list_episodes)
  router.change("POST /episodes/:id/move", move_episode)
  router.change("POST /episodes/:id/remove", remove_episode)
}

type Number = Int where 0 <= it <= 1_000_000  // A pilot may be episode 0.

data NewSeason is Json { series: Name, number: Number }

fn add_season(admin: Administrator, edit tx: Tx, new: NewSeason) -> Created<Season> {
  Created(
    tx.execute_one<Season>("""
      insert into {admin.seasons()} (series, number) values ({new.series}, {new.number})
      on conflict (series, number) do nothing returning *
      """)
      else fail error.conflict(code: "taken")
  )
}

fn list_seasons(viewer: Viewer, request: Request, paging: Paging) -> Page<Season> {
  viewer.while_signed_in(request, () => db.page<Season>(viewer.seasons(), "id", paging.page()))
}

type Versions = List<Text>
  where it.size <= 10 and Set.of(it).size == it.size, "takes up to ten versions, each once"

data Requirements is Json { versions: Versions }

// Replaces the season's whole list.
fn set_requirements(admin: Administrator, edit tx: Tx, id: Int, new: Requirements) -> Season {
  // The ledger is the one way to change a report.
  claim ledger.update never called

  _ = error.found(tx.find<Season>(admin.seasons(), id))
  for version in new.versions {
    // Postgres would refuse to look up a NUL, and its error names no field.
    published = if version.contains("\u{0}") { none } else { specs.find(edit tx, version) }
    _ = error.check_field("versions", published, "names no published spec")
  }

  error.found(tx.execute_one<Season>("""
    update {admin.seasons()} set required_specs = {new.versions}::text[]
    where id = {id} returning *
    """))
}

pub data Episode is Json, Row {
  id: Id<Episodes>,
  season_id: Int,
  number: Int,
  title: Text,
  house_id: Int,
}

data NewEpisode is Json { number: Number, title: Name, house_id: Int }

fn add_episode(admin: Administrator, edit tx: Tx, id: Int, new: NewEpisode) -> Created<Episode> {
  _ = error.found(tx.find<Season>(admin.seasons(), id))
  houses.check_exists(admin, edit tx, new.house_id)

  Created(
    tx.execute_one<Episode>("""
      insert into {admin.episodes()} (season_id, number, title, house_id)
      values ({id}, {new.number}, {new.title}, {new.house_id})
      on conflict (season_id, number) do nothing returning *
      """)
      else fail error.conflict(code: "taken")
  )
}

fn has_reports(admin: Administrator, edit tx: Tx, episode_id: Int) -> Bool {
  tx.one<Int>("select id from {admin.viewer().reports()} where episode_id = {episode_id} limit 1")
    is not none
}

data Destination is Json { house_id: Int }

fn move_episode(admin: Administrator, edit tx: Tx, id: Int, to: Destination) -> Episode {
  // These are the only ways to change a report or a season.
  claim ledger.update never called
  claim Administrator.seasons never called

  episode = error.found(tx.find<Episode>(admin.episodes(), id))
  houses.check_exists(admin, edit tx, to.house_id)
  if episode.house_id == to.house_id { return episode }

  // No post house may see another's reports, so an episode stays with the house that filed them.
  if has_reports(admin, edit tx, id) {
    fail error.conflict("an episode that has reports can't be moved", code: "has_reports")
  }

  error.found(
    tx.execute_one<Episode>(
      "update {admin.episodes()} set house_id = {to.house_id} where id = {id} returning *"
    )
  )
}

// For an episode that was added by mistake. Postgres never gives its id to another.
fn remove_episode(admin: Administrator, edit tx: Tx, id: Int) {
  // The ledger is the one way to change a report.
  claim ledger.update never called

  if has_reports(admin, edit tx, id) {
    fail error.conflict("an episode that has reports can't be removed", code: "has_reports")
  }

  tx.must_change("delete from {admin.episodes()} where id = {id}")
}

fn list_episodes(viewer: Viewer, request: Request, id: Int, paging: Paging) -> Page<Episode> {
  viewer.while_signed_in(request, () => db.snapshot(tx => {
    _ = error.found(tx.find<Season>(viewer.seasons(), id))
    tx.page<Episode>(viewer.episodes().where("season_id = {id}"), "number, id", paging.page())
  }))
}
