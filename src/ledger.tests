// The proofs stop at the ledger. This compares what the whole server says with a plain list, which
// is written from SPEC.md, README.md and NOTES.md, and uses none of the server's code.
import csv
import server/scenarios { Reply, TestClient, kill, start }
import ./scenes { Portal, add_person, mix, with_portal }

with scenarios

type Choice = Int where 0 <= it <= 1  // With only two, steps often choose the same.
type Pick = Int where 0 <= it <= 7

data Sent {
  episode: Choice,
  version: Choice,
  cut: Choice,
  is_loud: Bool,
  is_peaky: Bool,
  range: Choice = 0,
  mixer: Choice = 0,
}

type Step =
  | file(Sent)
  | refile(Pick)
  | correct(Pick)
  | accept(Pick)
  | waive(Pick)
  | send_back(Pick)
  | require_specs(Pick)
  | move(episode: Choice, house: Choice)
  | remove(Choice)
  | add_again(Choice)
  | crash

type Steps = List<Step> where it.size <= 16

// Film's target is -24.0 LUFS, so one level is at the edge of both.
const versions: List<Text> = ["tv", "film"]

fn Sent.passes(self) -> Bool { not @is_peaky and not (@is_loud and @version == 1) }

data Entry {
  id: Int,
  sent: Sent,
  supersedes: Int? = none,
  is_flagged: Bool = false,
  verdict: Text = "pending",
}

// A report's standing isn't stored here. It follows from which cut is current for its version.
data Model {
  mixers: [[TestClient; 2]; 2],  // Two at each post house.
  ids: [Int; 2] = [1, 2],
  house_of: [Choice; 2] = [0, 0],
  is_removed: [Bool; 2] = [false; 2],
  entries: List<Entry> = [],
  current_cuts: Map<(Int, Int), Int> = Map(),
  required: List<Int> = [],
}

fn Model.standing(self, entry: Entry) -> Text {
  if @entries.any(later => later.supersedes == entry.id) { return "superseded" }
  current_cut = @current_cuts[(entry.sent.episode, entry.sent.version)]
  if current_cut == entry.sent.cut { "current" } else { "set_aside" }
}

fn Model.is_waiting(self, entry: Entry) -> Bool {
  entry.is_flagged and entry.verdict == "pending" and @standing(entry) != "superseded"
}

fn Model.file(edit self, portal: Portal, sent: Sent) {
  // -23.5 LUFS is the one level that both versions allow. A tenth louder only passes tv.
  body = mix(
    versions[sent.version],
    1000 + sent.cut,
    loudness: if sent.is_loud { -234 } else { -235 },
    range: 80 + sent.range,
    peak: if sent.is_peaky { -9 } else { -10 },
  )

  mixer = @mixers[@house_of[sent.episode]][sent.mixer]
  reply = mixer.post("/episodes/{@ids[sent.episode]}/reports", body)
  if @is_removed[sent.episode] {
    expect reply.status() == 404
    return
  }

  var entry = Entry { id: reply.int_at("id"), sent }

  // Whatever counts as a repeat, a report that's answered never goes unseen.
  expect reply.text_at("standing") == "current" or portal.flagged_ids().has(entry.id)

  history = @entries.filter(each => each.sent.episode == sent.episode)
  if history.last_where(each => each.sent.version == sent.version and each.sent.cut == sent.cut)
      is some(earlier) {
    is_going_back = @standing(earlier) == "set_aside" and not @is_waiting(earlier)
    if earlier.sent == sent and earlier.verdict == "pending" and not is_going_back {
      expect reply.status() == 200 and entry.id == earlier.id
      return
    }

    entry.supersedes = earlier.id
    entry.is_flagged =
      earlier.verdict == "accepted" or @is_waiting(earlier) or @standing(earlier) == "set_aside"
  } else {
    entry.is_flagged = not history.is_empty()
  }

  expect reply.status() == 201
  _ = @current_cuts.get_or_insert((sent.episode, sent.version), sent.cut)
  @entries.push(entry)
}

fn Model.review(edit self, portal: Portal, pick: Pick, action: Str, has_note: Bool = false) {
  if @entries.is_empty() { return }
  at = pick % @entries.size
  entry = copy @entries[at]
  is_open = entry.verdict == "pending" and @standing(entry) != "superseded"
  lacks_reason = action == "accept" and not entry.sent.passes() and not has_note
  status = if not is_open { 409 } else if lacks_reason { 400 } else { 200 }
  remarks = if has_note { `{"note":"Good to air"}` } else { `{}` }
  expect portal.rae.post("/reports/{entry.id}/{action}", remarks).status() == status
  if status != 200 { return }

  @entries[at].verdict = "{action}ed"
  if action == "accept" {
    @current_cuts[(entry.sent.episode, entry.sent.version)] = entry.sent.cut
  }
}

const lists_to_require: List<List<Int>> = [[0], [0, 1], [1], [1, 0], []]

fn Model.require_specs(edit self, portal: Portal, pick: Pick) {
  @required = lists_to_require[pick % lists_to_require.size]
  portal.harbor.require_specs(@required.map(version => copy versions[version]))
}

fn Model.has_reports(self, episode: Choice) -> Bool {
  @entries.any(entry => entry.sent.episode == episode)
}

fn Model.move(edit self, portal: Portal, episode: Choice, house: Choice) {
  would_show_reports = house != @house_of[episode] and @has_reports(episode)
  status = if @is_removed[episode] { 404 } else if would_show_reports { 409 } else { 200 }
  expect scenes.move_episode(portal.admin, @ids[episode], house + 1).status() == status
  if status == 200 { @house_of[episode] = house }
}

fn Model.remove(edit self, portal: Portal, episode: Choice) {
  status = if @is_removed[episode] { 404 } else if @has_reports(episode) { 409 } else { 204 }
  expect scenes.remove_episode(portal.admin, @ids[episode]).status() == status
  if status == 204 { @is_removed[episode] = true }
}

fn Model.add_again(edit self, portal: Portal, episode: Choice) {
  reply = scenes.add_episode(portal.admin, portal.harbor.id, episode + 1, @house_of[episode] + 1)
  expect reply.status() == if @is_removed[episode] { 201 } else { 409 }
  if not @is_removed[episode] { return }

  expect @ids.all(id => id < reply.int_at("id"))
  @ids[episode] = reply.int_at("id")
  @is_removed[episode] = false
}

fn Model.current(self, episode: Int, version: Int) -> Entry? {
  @entries.first_where(
    entry => entry.sent.episode == episode
      and entry.sent.version == version
      and @standing(entry) == "current"
  )
}

// The episode's reasons, or "ready".
fn Model.state(self, episode: Int) -> Text {
  found = @required.filter_map(version => @current(episode, version))
  reasons = [
    ("no_requirements", @required.is_empty()),
    ("missing", found.size < @required.size),
    ("returned", found.any(entry => entry.verdict == "returned")),
    ("pending", found.any(entry => entry.verdict == "pending")),
    ("flagged", @entries.any(entry => entry.sent.episode == episode and @is_waiting(entry))),
    ("cuts_differ", Set.of(found.map(entry => entry.sent.cut)).size > 1),
  ]
    .filter(((_, applies)) => applies)
    .map(((name, _)) => name)
  if reasons.is_empty() { "ready" } else { reasons.join(" ") }
}

fn Model.compare_readiness_at(self, portal: Portal, house: Int) {
  episodes = [0, 1].filter(episode => @house_of[episode] == house and not @is_removed[episode])
  page = @mixers[house][0].get(portal.harbor.path("readiness"))
  expect page.status() == if episodes.is_empty() { 404 } else { 200 }
  if episodes.is_empty() { return }

  states = episodes.map(episode => @state(episode))
  ready = states.count(state => state == "ready")
  expect scenes.numbers_in(page) == episodes.map(episode => episode + 1)
  expect scenes.states_in(page) == states
  expect scenes.totals_in(page) == "{ready} of {states.size} {ready == states.size}"
  for item, episode in episodes {
    for at, version in @required {
      id = @current(episode, version).map(entry => "{entry.id}")
      path = "items.{item}.required.{at}.report"
      expect page.json_at(if id is none { path } else { "{path}.id" }) == (id else "null")
    }
  }
}

const house_names = ["Soho Sound", "Leeds"]

fn Model.compare_readiness(self, portal: Portal) {
  for house in [0, 1] { @compare_readiness_at(portal, house) }

  // Each row's post house, reasons, spec version and report.
  var rows = List<Text>()
  for episode, house in @house_of {
    if @is_removed[episode] { continue }
    state = @state(episode)
    first_cells = "{house_names[house]}|{if state == "ready" { "" } else { state[..] }}"
    if @required.is_empty() { rows.push("{first_cells}||") }
    for version in @required {
      id = @current(episode, version).map(entry => "{entry.id}")
      rows.push("{first_cells}|{versions[version]}|{id else ""}")
    }
  }

  sheet = csv.rows(portal.harbor.get("readiness.csv").body, ',')
  expect sheet[1..].map(row => "{row[2]}|{row[4..7].join("|")}") == rows
}

const fields: List<Text> = ["id", "passes", "standing", "supersedes", "is_flagged", "verdict"]
const headings: List<Text> = ["report_id", "passes", "standing", "supersedes", "flagged", "verdict"]

fn Model.line(self, entry: Entry) -> Text {
  supersedes = entry.supersedes.map(id => "{id}") else "null"
  "{entry.id} {entry.sent.passes()} {@standing(entry)} {supersedes} {entry.is_flagged} {entry.verdict}"
}

fn lines_in_page(page: Reply) -> List<Text> {
  List.filled_by(page.int_at("items.size"), i => {
    fields.map(field => page.json_at("items.{i}.{field}").replace(`"`, "")).join(" ")
  })
}

table as_in_json(cell: Str) -> Text {
  "yes" => "true"
  "no"  => "false"
  ""    => "null"
  else  => cell
}

fn lines_in_sheet(sheet: Reply) -> List<Text> {
  rows = csv.rows(sheet.body, ',')
  columns = headings.map(heading => rows[0].find(heading) else panic("the sheet has each heading"))
  rows[1..].map(row => columns.map(at => as_in_json(row[at])).join(" "))
}

fn Model.compare(self, portal: Portal) {
  for episode, house in @house_of {
    path = "/episodes/{@ids[episode]}/reports"
    expect @mixers[1 - house][0].get(path).status() == 404
    page = @mixers[house][0].get(path)
    if @is_removed[episode] {
      expect page.status() == 404
    } else {
      expect lines_in_page(page)
        == @entries.filter(entry => entry.sent.episode == episode).map(entry => @line(entry))
    }
  }

  expect lines_in_page(portal.rae.get("/flagged-reports"))
    == @entries.filter(entry => @is_waiting(entry)).map(entry => @line(entry))
  expect lines_in_sheet(portal.harbor.get("reports.csv"))
    == @entries.sorted_by(entry => entry.sent.episode).map(entry => @line(entry))
}

fn play(steps: [Step]) {
  with_portal((portal, _) => {
    expect scenes.add_episode(portal.admin, portal.harbor.id, 2, portal.house_id).int_at("id") == 2
    expect scenes.publish_spec(portal.admin, versions[1], -240).status() == 201
    leeds = scenes.add_house(portal.admin, house_names[1])
    var model = Model {
      mixers: [
        [portal.ann, add_person(portal.admin, "bo", portal.house_id)],
        [add_person(portal.admin, "cy", leeds), add_person(portal.admin, "di", leeds)],
      ],
    }

    model.require_specs(portal, 0)
    for step in steps {
      match step {
        :file(sent) => model.file(portal, sent)
        :refile(pick) => if not model.entries.is_empty() {
          model.file(portal, model.entries[pick % model.entries.size].sent)
        }
        :correct(pick) => if not model.entries.is_empty() {
          sent = model.entries[pick % model.entries.size].sent
          model.file(portal, Sent { ..sent, range: 1 - sent.range })
        }
        :accept(pick) => model.review(portal, pick, "accept")
        :waive(pick) => model.review(portal, pick, "accept", has_note: true)
        :send_back(pick) => model.review(portal, pick, "return")
        :require_specs(pick) => model.require_specs(portal, pick)
        :move(episode, house) => model.move(portal, episode, house)
        :remove(episode) => model.remove(portal, episode)
        :add_again(episode) => model.add_again(portal, episode)
        :crash => {
          kill()
          start([])
        }
      }

      model.compare(portal)
      model.compare_readiness(portal)
    }
  })
}

test "histories, the flagged reports, readiness and the sheets agree with a plain list" (
  steps: Steps,
) {
  set_time_limit(5m)
  play(steps)
}

test "they agree while two cuts are returned, corrected and accepted in turn" {
  first = Sent { episode: 0, version: 0, cut: 0, is_loud: true, is_peaky: false }
  play([
    :file(first),
    :file(Sent { ..first, episode: 1, is_peaky: true }),
    :file(Sent { ..first, cut: 1 }),
    :file(Sent { ..first, version: 1 }),
    :send_back(2),
    :send_back(3),
    :refile(2),
    :refile(3),
    :accept(4),
    :crash,
    :correct(0),
    :accept(0),
    :accept(6),
    :refile(6),
    :refile(6),
    :refile(1),
    :refile(5),
    :refile(0),
    :file(Sent { ..first, mixer: 1 }),
    :accept(1),
    :waive(1),
    :refile(1),
  ])
}

test "they agree while a mixer goes back and forth between two cuts" {
  first = Sent { episode: 0, version: 0, cut: 0, is_loud: false, is_peaky: false }
  play([
    :file(first),
    :file(Sent { ..first, cut: 1 }),
    :accept(1),
    :refile(0),
    :refile(0),
    :send_back(2),
    :refile(0),
    :accept(3),
    :refile(1),
    :refile(1),
  ])
}

test "they agree while a season gets ready, and what it requires changes" {
  first = Sent { episode: 0, version: 0, cut: 0, is_loud: false, is_peaky: false }
  play([
    :file(first),
    :file(Sent { ..first, episode: 1, cut: 1, is_peaky: true }),
    :accept(0),
    :waive(1),
    :require_specs(3),
    :file(Sent { ..first, version: 1, cut: 1 }),
    :send_back(2),
    :file(Sent { ..first, version: 1 }),
    :accept(3),
    :crash,
    :require_specs(2),
    :correct(0),
    :require_specs(4),
    :send_back(4),
    :require_specs(1),
  ])
}

test "they agree while episodes are moved, before and after their first reports" {
  first = Sent { episode: 0, version: 0, cut: 0, is_loud: false, is_peaky: false }
  play([
    :move(0, 1),
    :move(1, 1),
    :file(first),
    :move(0, 0),
    :move(0, 1),
    :move(1, 0),
    :crash,
    :file(Sent { ..first, mixer: 1 }),
    :accept(1),
    :file(Sent { ..first, episode: 1 }),
    :send_back(2),
    :move(1, 1),
  ])
}

test "they agree while episodes are removed and added again" {
  first = Sent { episode: 0, version: 0, cut: 0, is_loud: false, is_peaky: false }
  play([
    :move(1, 1),
    :remove(1),
    :file(Sent { ..first, episode: 1 }),
    :move(1, 0),
    :remove(0),
    :remove(0),
    :crash,
    :add_again(0),
    :add_again(0),
    :file(first),
    :accept(0),
    :remove(0),
    :add_again(1),
    :file(Sent { ..first, episode: 1 }),
    :remove(1),
  ])
}
