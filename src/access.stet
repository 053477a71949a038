// Who is calling, and which rows they may reach. A statement takes each table from one of these
// functions, and the library adds the post house's condition, so a handler can't forget it.
import error
import json { Json }
import sql { Row }
import server/auth
import server/db { Tx }
import server/db_group
import server/http { MaybeStaff, Request, SignedIn, Staff }
import server/members
import server/members_sql
import server/owned
import server/row_ids { Id }
import server/rules
import server/tables
import server/verbs
import ./database { accounts }
import ./loudness { Level, Spread }

// ## Callers

// In order of rank, since the library knows a role by its number. It adds everyone at the first.
pub type Role = mixer | reviewer | administrator
pub Role is Json

pub fn role_of(rank: Int) -> Role {
  Role.all.get(rank) else panic("only a Role's rank is stored")
}

pub check Administrator { staff: Staff<Text> }

pub Administrator is verbs.Caller<Text> {
  checks = ["administrator"]
  role = Int(Role.administrator)

  fn admit(take by: Staff<Text>, _given: (), edit _tx: verbs.NoDatabase) -> Administrator {
    Administrator { staff: by }
  }
}

pub fn Administrator.id(self) -> Text { @staff.id }
pub fn Administrator.viewer(self) -> Viewer { Viewer.of_staff(@staff) }

// It covers mixers and reviewers, but no administrator.
pub fn Administrator.over_people(self) -> members.Permission { members.as_staff(@staff) }

// For disabling or enabling the person who has this id, who may be another administrator. Nobody
// gets it for themselves, and a change only commits while its caller is enabled, so one
// administrator is always left.
pub fn Administrator.over_other(self, id: Str) -> members.Permission {
  claim fails == (id == @staff.id)

  if id == @staff.id { fail error.forbidden("outranked", code: "outranked") }
  members.allowed_by_app()
}

// A reviewer, or an administrator.
pub check Reviewer { staff: Staff<Text> }

pub Reviewer is verbs.Caller<Text> {
  checks = ["reviewer"]

  fn admit(take by: Staff<Text>, _given: (), edit _tx: verbs.NoDatabase) -> Reviewer {
    Reviewer { staff: by }
  }
}

pub fn Reviewer.id(self) -> Text { @staff.id }
pub fn Reviewer.viewer(self) -> Viewer { Viewer.of_staff(@staff) }

// Anyone who's signed in. They read what their role reaches.
pub check Viewer { caller: SignedIn<Text>, reach: Reach }
type Reach = every_house(Staff<Text>) | one_house(owned.TenantOf<House>)

pub Viewer is verbs.Caller<Text> {
  checks = ["mixer or staff"]
  may_write = false

  fn admit(take by: MaybeStaff<Text>, _given: (), edit tx: Tx) -> Viewer {
    if by.staff is some(staff) {
      return Viewer { caller: by.caller, reach: :every_house(staff) }
    }

    Viewer { caller: by.caller, reach: :one_house(house_of(edit tx, by.caller.owner())) }
  }
}

fn Viewer.of_staff(staff: Staff<Text>) -> Viewer {
  Viewer { caller: http.caller_of_staff(staff), reach: :every_house(staff) }
}

// Returns what `read` does, or fails with 401 if the viewer's session has ended by then. The
// library checks it when a request arrives, but the request can then wait for its body or the
// database.
pub fn Viewer.while_signed_in<R>(self, request: Request, read: fn() -> R fails error.Error) -> R {
  // A 404 would tell them something too.
  found = read() catch e {
    @require_session(request)
    fail e
  }

  @require_session(request)
  found
}

fn Viewer.require_session(self, request: Request) {
  live = members_sql.list_sessions(request, rules.caller(@caller), accounts)
  if not live.any(session => session.is_current) { fail error.new(401, code: "session_ended") }
}

// Only mixers file reports, so the broadcaster's staff are refused.
pub check Mixer { caller: SignedIn<Text>, house: owned.TenantOf<House> }

pub Mixer is verbs.Caller<Text> {
  checks = ["mixer"]

  fn admit(take by: SignedIn<Text>, _given: (), edit tx: Tx) -> Mixer {
    Mixer { caller: by, house: house_of(edit tx, by.owner()) }
  }
}

pub fn Mixer.id(self) -> Text { @caller.id }
pub fn Mixer.viewer(self) -> Viewer { Viewer { caller: @caller, reach: :one_house(@house) } }

// Fails with 403 for someone who isn't a mixer.
fn house_of(edit tx: Tx, person: auth.Owner) -> owned.TenantOf<House> {
  Mixers.tenant_of_row(edit tx, person, "true") else fail error.forbidden()
}

// ## Post houses and their mixers

pub type House {}
pub House is auth.TenantKind { name = "post_house" }

pub type PostHouses {}
pub data PostHouse is Json, Row { id: Id<PostHouses>, name: Text }

PostHouses is tables.Unowned {
  name = "post_house"
  Public = PostHouse
}

// This allows an `Id<PostHouses>`. A change that replies with a row's text needs one.
pub PostHouses is row_ids.Table {
  Key = Int
  fn column() -> row_ids.Column { PostHouses.whole().ids_in("id") }
}

pub type Mixers {}

Mixers is tables.OfTenant {
  Tenant = House
  name = "mixer"
  tenant_column = "house_id"
}

Mixers is tables.Admits { member_column = "member_id" }

pub fn Reviewer.post_houses(self) -> sql.Rows<PostHouse> { PostHouses.readable() }

pub fn Administrator.post_houses(self) -> sql.Writable<PostHouses, sql.Everyone> {
  PostHouses.whole().for_staff(@staff)
}

pub fn Administrator.mixers(self) -> sql.Writable<Mixers, sql.Everyone> {
  Mixers.whole().for_staff(@staff)
}

// ## Invitations
// Whoever sends a code isn't signed in, so these take no caller. They're for invitations.stet.

pub type Tenures {}
Tenures is tables.Shared { name = "tenure" }

pub type Invitations {}
Invitations is tables.Shared { name = "invitation" }

pub fn tenures() -> sql.Writable<Tenures, sql.Everyone> { Tenures.rows() }
pub fn invitations() -> sql.Writable<Invitations, sql.Everyone> { Invitations.rows() }

// ## Loudness specs

pub type Specs {}

pub data LoudnessSpec is Json, Row {
  version: Id<Specs>,
  target_tenths: Level,
  tolerance_tenths: Spread,
  ceiling_tenths: Level,
}

Specs is tables.Unowned {
  name = "loudness_spec"
  Public = LoudnessSpec
}

pub Specs is row_ids.Table {
  fn column() -> row_ids.Column { Specs.whole().ids_in("version") }
}

pub fn specs() -> sql.Rows<LoudnessSpec> { Specs.readable() }

pub fn Administrator.specs(self) -> sql.Writable<Specs, sql.Everyone> {
  Specs.whole().for_staff(@staff)
}

// ## Seasons and episodes
// Each episode is delivered by one post house, and only that house's mixers reach it.

pub type Seasons {}

pub data Season is Json, Row {
  id: Id<Seasons>,
  series: Text,
  number: Int,
  required_specs: List<Text>,
}

Seasons is tables.Unowned {
  name = "season"
  Public = Season
}

pub Seasons is row_ids.Table {
  Key = Int
  fn column() -> row_ids.Column { Seasons.whole().ids_in("id") }
}

pub type Episodes {}

Episodes is tables.OfTenant {
  Tenant = House
  name = "episode"
  tenant_column = "house_id"
}

pub Episodes is row_ids.Table {
  Key = Int
  fn column() -> row_ids.Column { Episodes.whole().ids_in("id") }
}

pub fn Administrator.seasons(self) -> sql.Writable<Seasons, sql.Everyone> {
  Seasons.whole().for_staff(@staff)
}

pub fn Administrator.episodes(self) -> sql.Writable<Episodes, sql.Everyone> {
  Episodes.whole().for_staff(@staff)
}

// A series may be unannounced, so a mixer only sees the seasons that their house works on.
pub fn Viewer.seasons(self) -> sql.Rows<Season> {
  match @reach {
    :every_house(_) => Seasons.readable()
    :one_house(_) => Seasons.readable().where("id in (select episode.season_id from {@episodes()})")
  }
}

pub fn Viewer.episodes(self) -> sql.Rows<Episodes> {
  match @reach {
    :every_house(staff) => Episodes.whole().for_staff(staff).read_only()
    :one_house(house) => Episodes.readable(house)
  }
}

// ## Reports
// No function here gives them out to write. They only change as a group, in ledger.stet.

pub type Reports {}

Reports is tables.OfTenant {
  Tenant = House
  name = "report"
  tenant_column = "house_id"
}

pub Reports is row_ids.Table {
  Key = Int
  fn column() -> row_ids.Column { Reports.whole().ids_in("id") }
}

pub fn Viewer.reports(self) -> sql.Rows<Reports> {
  match @reach {
    :every_house(staff) => Reports.whole().for_staff(staff).read_only()
    :one_house(house) => Reports.readable(house)
  }
}

fn episode_key(house: owned.TenantOf<House>, episode_id: Int) -> db_group.Key {
  db_group.owned_tables(Episodes.writable(house))
    .with_table(Reports.writable(house))
    .key(["{episode_id}"])
}

// Another house's episode looks the same as one that doesn't exist.
pub fn Mixer.episode_key(self, episode_id: Int) -> db_group.Key { episode_key(@house, episode_id) }

// Returns the key of the episode that has this report, whichever post house delivers it.
pub fn Reviewer.key_of_episode_with(self, edit tx: Tx, report_id: Int) -> db_group.Key {
  episode_id =
    error.found(tx.one<Int>("select episode_id from {@viewer().reports()} where id = {report_id}"))
  house = owned.owner_by_row_in(edit tx, Episodes.whole(), "id", episode_id)
    else panic("a report's episode has a post house")
  episode_key(house, episode_id)
}
