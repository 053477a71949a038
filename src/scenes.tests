// Helpers for the tests that run the real server beside an empty database, on a simulated network
// and clock.
import json { Json }
import sql
import server/db { Schema }
import server/scenarios { Reply, TestClient, anonymous, as_user, kill, start, wait }
import server/test_db
import ./database
import ./main

// ## The server

const settings: [Str] = ["ADMIN_NAME=admin", "ADMIN_PASSWORD=the password of admin"]

pub fn with_server(scene: fn()) {
  test_db.run(main.main, database.Migrations.steps, settings: settings, scene)
}

// Each had run the migrations that come before add_required_specs, or before create_tenure.
pub table OlderBuild    | migrations: Size {
  before_required_specs | 18
  before_tenures        | 19
}

// The server starts on a database that an older build left, with what `inserts` add to it.
pub fn with_upgraded_server(build: OlderBuild, inserts: [Sql], scene: fn()) {
  steps = database.Migrations.steps[..build.migrations]
  test_db.run(main.main, steps, settings: settings, inserts: inserts, scene)
}

// Time passes quickest while the server is off.
pub fn skip_time(time: Duration) {
  kill()
  wait(time)
  start([])
}

// Restarts the server with this administrator in its settings.
pub fn restart_with_admin(name: Str) {
  start(["ADMIN_NAME={name}", "ADMIN_PASSWORD={password_of(name)}"])
}

// ## People

pub fn password_of(name: Str) -> Text { "the password of {name}" }

pub fn try_sign_in(name: Str, password: Str) -> Reply {
  anonymous().post("/sign-in", json.object().put("name", name).put("password", password).finish())
}

pub fn sign_in(name: Str) -> TestClient {
  as_user(name).with_login(try_sign_in(name, password_of(name)))
}

pub fn add_admin(name: Str) -> TestClient {
  restart_with_admin(name)
  sign_in(name)
}

// Invites a mixer at that post house, or else a reviewer.
pub fn invite(admin: TestClient, name: Str, house_id: Int?) -> Reply {
  person = json.object().put("name", name)
  admin.post("/people", match house_id {
    some(id) => person.put("role", "mixer").put("house_id", id).finish()
    none => person.put("role", "reviewer").finish()
  })
}

pub fn accept_invitation(invitation: Reply, password: Str) -> Reply {
  body = json.object().put("code", invitation.text_at("code")).put("password", password).finish()
  anonymous().post("/accept-invitation", body)
}

pub fn add_person(admin: TestClient, name: Str, house_id: Int?) -> TestClient {
  expect accept_invitation(invite(admin, name, house_id), password_of(name)).status() == 200
  sign_in(name)
}

pub fn id_of(person: TestClient) -> Text { person.get("/me").text_at("id") }

// The action is "disable", "enable" or "invite-again".
pub fn try_order(admin: TestClient, action: Str, id: Str) -> Reply {
  admin.post("/people/{id}/{action}", "")
}

// Disables or enables someone.
pub fn order(admin: TestClient, action: Str, id: Str) {
  expect try_order(admin, action, id).status() == 204
}

pub fn invite_again(admin: TestClient, id: Str) -> Reply { try_order(admin, "invite-again", id) }

data Person is Json { name: Text, status: Text }

// In the order that they joined.
fn people_seen_by(admin: TestClient) -> List<Person> {
  json.decode<List<Person>>(admin.get("/people").json_at("items"))
}

pub fn statuses_seen_by(admin: TestClient) -> List<Text> {
  people_seen_by(admin).map(person => copy person.status)
}

pub fn status_of(admin: TestClient, name: Str) -> Text? {
  people_seen_by(admin).first_where(person => person.name == name)?.status
}

// ## Post houses, specs, seasons and episodes

pub fn add_house(admin: TestClient, name: Str) -> Int {
  admin.post("/houses", json.object().put("name", name).finish()).int_at("id")
}

// Its ceiling is -1.0 dBTP.
pub fn publish_spec(
  admin: TestClient,
  version: Str,
  target_tenths: Int = -230,
  tolerance_tenths: Int = 5,
) -> Reply {
  admin.post(
    "/specs",
    json.object()
      .put("version", version)
      .put("target_tenths", target_tenths)
      .put("tolerance_tenths", tolerance_tenths)
      .put("ceiling_tenths", -10)
      .finish(),
  )
}

pub fn add_season(admin: TestClient, series: Str) -> Int {
  admin.post("/seasons", json.object().put("series", series).put("number", 1).finish()).int_at("id")
}

pub fn require_specs(admin: TestClient, season_id: Int, versions: [Text]) -> Reply {
  admin.post(
    "/seasons/{season_id}/required-specs",
    `{"versions":` + json.encode(copy versions) + "}",
  )
}

pub fn add_episode(
  admin: TestClient,
  season_id: Int,
  number: Int,
  house_id: Int,
  title: Str = "Low Tide",
) -> Reply {
  episode = json.object().put("number", number).put("title", title).put("house_id", house_id)
  admin.post("/seasons/{season_id}/episodes", episode.finish())
}

pub fn move_episode(admin: TestClient, episode_id: Int, house_id: Int) -> Reply {
  admin.post("/episodes/{episode_id}/move", json.object().put("house_id", house_id).finish())
}

pub fn remove_episode(admin: TestClient, episode_id: Int) -> Reply {
  admin.post("/episodes/{episode_id}/remove", "")
}

// ## The portal that most tests start with

// Ann mixes at Soho Sound, and Rae reviews. The specs tv and web have targets of -23.0 and -18.0
// LUFS, and Harbor's first season requires tv.
pub data Portal {
  admin: TestClient,
  ann: TestClient,
  rae: TestClient,
  house_id: Int,
  harbor: TestSeason,
}

// A season, with someone who sets what it requires and someone who reads all of it.
pub data TestSeason { id: Int, admin: TestClient, reviewer: TestClient }

// An episode, with someone who files for it and someone who reads its history.
pub data TestEpisode { id: Int, mixer: TestClient, reviewer: TestClient }

// The scene is also given Harbor's first episode, which has no reports.
pub fn with_portal(scene: fn(Portal, TestEpisode)) {
  with_server(() => {
    admin = sign_in("admin")
    expect publish_spec(admin, "tv").status() == 201
      and publish_spec(admin, "web", -180, 10).status() == 201
    house_id = add_house(admin, "Soho Sound")
    (ann, rae) = (add_person(admin, "ann", house_id), add_person(admin, "rae", none))
    harbor = TestSeason { id: add_season(admin, "Harbor"), admin, reviewer: rae }
    harbor.require_specs(["tv"])
    portal = Portal { admin, ann, rae, house_id, harbor }
    scene(portal, portal.new_episode(harbor, 1))
  })
}

// Adds a season that has no episodes, and requires nothing.
pub fn Portal.new_season(self, series: Str) -> TestSeason {
  TestSeason { id: add_season(@admin, series), admin: @admin, reviewer: @rae }
}

// Adds an episode for Ann to deliver.
pub fn Portal.new_episode(self, season: TestSeason, number: Int) -> TestEpisode {
  id = add_episode(@admin, season.id, number, @house_id).int_at("id")
  TestEpisode { id, mixer: @ann, reviewer: @rae }
}

pub fn TestSeason.path(self, below: Str) -> Text { "/seasons/{@id}/{below}" }
pub fn TestSeason.get(self, below: Str) -> Reply { @reviewer.get(@path(below)) }

pub fn TestSeason.require_specs(self, versions: [Text]) {
  expect require_specs(@admin, @id, versions).status() == 200
}

// ## Reports and verdicts

// Two durations of a 44-minute episode, a frame apart.
pub const cut = 2_640_000
pub const recut = 2_640_040

// The body of a report. It's on its spec's target, and so passes, unless it's given other levels.
pub fn mix(
  spec: Str = "tv",
  duration_ms: Int = cut,
  loudness: Int? = none,
  range: Int = 80,
  peak: Int = -20,
) -> Text {
  on_target = if spec == "web" { -180 } else { -230 }
  json.object()
    .put("spec_version", spec)
    .put("duration_ms", duration_ms)
    .put("integrated_tenths", loudness else on_target)
    .put("range_tenths", range)
    .put("true_peak_tenths", peak)
    .finish()
}

pub fn TestEpisode.reports_path(self) -> Text { "/episodes/{@id}/reports" }

pub fn TestEpisode.file(self, report: Str) -> Reply { @mixer.post(@reports_path(), report) }

// Files a report of each duration under tv, and returns their ids. No two have the same range.
pub fn TestEpisode.file_each(self, durations: [Int]) -> List<Int> {
  List.filled_by(durations.size, i => @file(mix("tv", durations[i], range: i)).int_at("id"))
}

// One field of each of the episode's reports, oldest first.
pub fn TestEpisode.column(self, field: Str) -> Text {
  page = @reviewer.get(@reports_path())
  List
    .filled_by(page.int_at("items.size"), i => page.json_at("items.{i}.{field}").replace(`"`, ""))
    .join(" ")
}

pub fn Portal.try_accept(self, report: Reply, remarks: Str = `{}`) -> Reply {
  @rae.post("/reports/{report.int_at("id")}/accept", remarks)
}

// These two have to succeed, and return the report with its verdict.
pub fn Portal.accept(self, report: Reply, remarks: Str = `{}`) -> Reply {
  accepted = @try_accept(report, remarks)
  expect accepted.status() == 200
  accepted
}

pub fn Portal.send_back(self, report: Reply, remarks: Str = `{}`) -> Reply {
  returned = @rae.post("/reports/{report.int_at("id")}/return", remarks)
  expect returned.status() == 200
  returned
}

// A reply's status, and what it says of its report, as in "201 current passing flagged pending".
pub fn outcome_of(reply: Reply) -> Text {
  result = if reply.json_at("passes") == "true" { "passing" } else { "failing" }
  flag = if reply.json_at("is_flagged") == "true" { "flagged" } else { "unflagged" }
  "{reply.status()} {reply.text_at("standing")} {result} {flag} {reply.text_at("verdict")}"
}

pub fn Portal.flagged_ids(self) -> List<Int> {
  page = @rae.get("/flagged-reports")
  List.filled_by(page.int_at("items.size"), i => page.int_at("items.{i}.id"))
}

// ## Readiness

pub fn TestSeason.readiness(self, query: Str = "") -> Reply { @get("readiness{query}") }

// An item's reasons with spaces between them, or "ready".
pub fn state_of(page: Reply, at: Int) -> Text {
  reasons = json.decode<List<Text>>(page.json_at("items.{at}.reasons"))
  expect page.json_at("items.{at}.ready") == "{reasons.is_empty()}"
  if reasons.is_empty() { "ready" } else { reasons.join(" ") }
}

pub fn states_in(page: Reply) -> List<Text> {
  List.filled_by(page.int_at("items.size"), at => state_of(page, at))
}

pub fn numbers_in(page: Reply) -> List<Int> {
  List.filled_by(page.int_at("items.size"), at => page.int_at("items.{at}.number"))
}

// The counts and the season's `ready`, as in "2 of 7 false".
pub fn totals_in(page: Reply) -> Text {
  "{page.int_at("ready_episodes")} of {page.int_at("episodes")} {page.json_at("ready")}"
}

// Adds six episodes after Harbor's first. Only the first and the fifth are then ready.
pub fn Portal.deliver_seven(self, first: TestEpisode) {
  [second, third, fourth, fifth, sixth, _] =
    List.filled_by(6, i => @new_episode(@harbor, i + 2)) else panic("there are six")
  _ = @accept(first.file(mix()))
  _ = second.file(mix())
  _ = @send_back(third.file(mix(peak: -4)), `{"note":"Peak at 10:02"}`)
  _ = @accept(fourth.file(mix()))
  _ = fourth.file(mix(loudness: -210))
  _ = @accept(fifth.file(mix(peak: -9)), `{"note":"A concert"}`)
  _ = @accept(sixth.file(mix("web")))
}

// ## Statements that no route sends

// Why the database itself refuses a statement that no route would send, or none if it doesn't.
fn refusal_of(statement: Sql) -> Text? {
  with db.Pool = db.new_pool(), db.Db = test_db.of_scene() {
    _ = db.execute(db.unchecked(statement)) catch e { return "{e.detail()}" }
  }

  none
}

pub fn is_refused(statement: Sql) -> Bool { refusal_of(statement) is not none }

// Whether it's this rule or constraint that the database refuses the statement by.
pub fn breaks(rule: Str, statement: Sql) -> Bool {
  refusal_of(statement) is some(why) and why.contains(rule)
}

// ## Refusals, and inputs at their limits

// A refusal's status, and its field if it has one or else its code, as in "400 limit" or "409
// taken".
pub fn refusal_in(reply: Reply) -> Text {
  "{reply.status()} {reply.text_at(if reply.body.contains(`"field":`) { "field" } else { "code" })}"
}

// Texts for a field that takes `limit` characters, each with the status that it should get.
pub fn texts_around(limit: Size, success: Int = 201) -> List<(Text, Int)> {
  [
    ("a".repeat(limit), success),
    ("🎧".repeat(limit), success),
    ("a".repeat(limit + 1), 400),
    ("", 400),
    (" ", 400),
    ("\u{a0}", 400),
    ("\u{3000}\u{b}", 400),
    ("\u{200b}", 400),
    ("a\u{0}b", 400),  // Postgres can't store this one.
  ]
}

// A level, a spread and another level, with the status that they should get.
pub const levels_at_the_limits = [
  (10_000, 10_000, -10_000, 201),
  (-10_000, 0, 10_000, 201),
  (10_001, 0, 0, 400),
  (-10_001, 0, 0, 400),
  (0, 10_001, 0, 400),
  (0, -1, 0, 400),
  (0, 0, 10_001, 400),
  (0, 0, -10_001, 400),
]
