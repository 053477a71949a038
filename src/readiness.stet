// Which of a season's episodes may go to air. Nothing is stored, so each reply works it out from
// one snapshot.
import error
import format { Flat }
import json { Json }
import sql { Row }
import server/db { Page, Tx }
import server/http { Request }
import server/verbs { Verbs }
import ./access { Season, Viewer }
import ./airing { Current, Progress, Reason }
import ./inputs { Paging }
import ./reports { ReportView }
import ./reviews
import ./seasons { Episode }

pub fn add_routes(edit router: http.Router<Text>) {
  router.read("GET /seasons/:id/readiness", show_readiness)
}

// A season has any number of episodes, so their reports are read for this many at a time.
pub const batch_size = 500

data CurrentOf is Row { episode_id: Int, report: Current }

// Returns what holds each of these episodes back, by its id.
fn reasons_for(viewer: Viewer, edit tx: Tx, season: Season, ids: [Int]) -> Map<Int, List<Reason>> {
  var episodes = Map.of(ids, id => (id, Progress {}))
  for row in take tx.all<CurrentOf>("""
    select episode_id, spec_version, duration_ms, verdict from {viewer.reports()}
    where episode_id = any({ids}) and standing = 'current'
    """) {
    episodes[row.episode_id].current.push(row.report)
  }

  for id in tx.all<Int>(
    "select distinct episode_id from {reviews.waiting(viewer)} report where episode_id = any({ids})"
  ) {
    episodes[id].has_waiting_flag = true
  }

  Map.of(ids, id => (id, episodes[id].reasons(season.required_specs)))
}

pub data Requirement { spec_version: Text, report: ReportView? }
Requirement is Json { writes_null = true }

pub data Item is Json {
  episode: Flat<Episode>,
  ready: Bool,
  reasons: List<Reason>,
  required: List<Requirement>,
}

pub fn items_for(viewer: Viewer, edit tx: Tx, season: Season, episodes: [Episode]) -> List<Item> {
  ids = episodes.map(episode => episode.id.value)
  reasons = reasons_for(viewer, edit tx, season, ids)
  current = Map.of(
    tx.all<ReportView>("""
      select * from {reports.visible_to(viewer)} report
      where episode_id = any({ids}) and standing = 'current'
        and spec_version = any({season.required_specs}::text[])
      """),
    report => ((report.episode_id, copy report.spec_version), copy report),
  )

  episodes.map(episode => {
    id = episode.id.value
    Item {
      episode: Flat(episode),
      ready: reasons[id].is_empty(),
      reasons: reasons[id],
      required: season.required_specs.map(spec_version => Requirement {
        spec_version,
        report: current.get((id, spec_version)),
      }),
    }
  })
}

data Readiness is Json { page: Flat<Page<Item>>, episodes: Int, ready_episodes: Int, ready: Bool }

fn readiness_of(
  viewer: Viewer,
  edit tx: Tx,
  id: Int,
  only: Reason?,
  wanted: db.PageRequest,
) -> Readiness {
  season = error.found(tx.find<Season>(viewer.seasons(), id))
  episodes = viewer.episodes().where("season_id = {id}")

  // The counts cover the whole season, whatever the page and the filter.
  ids = tx.all<Int>("select id from {episodes}")
  var ready_episodes = 0, matching = List<Int>()
  for batch in ids.chunks(batch_size) {
    for episode_id, reasons in reasons_for(viewer, edit tx, season, batch) {
      if reasons.is_empty() { ready_episodes += 1 }
      if only is some(reason) and reasons.has(reason) { matching.push(episode_id) }
    }
  }

  listed = if only is none { episodes } else { episodes.where("id = any({matching})") }
  page = tx.page<Episode>(listed, "number, id", wanted)
  Readiness {
    page: Flat(Page { items: items_for(viewer, edit tx, season, page.items), next: page.next }),
    episodes: ids.size,
    ready_episodes,
    ready: ready_episodes == ids.size and ready_episodes > 0,
  }
}

data Filter { reason: Reason? }

// So a blank reason is refused, as an unknown one is.
Filter is http.Query { null_is_none = false }

fn show_readiness(
  viewer: Viewer,
  request: Request,
  id: Int,
  filter: Filter,
  paging: Paging,
) -> Readiness {
  viewer.while_signed_in(request, () => {
    db.snapshot(tx => readiness_of(viewer, edit tx, id, filter.reason, paging.page()))
  })
}
