// An administrator invites the post houses' mixers and the broadcaster's reviewers, and shuts out
// those who leave.
import error
import json { Json }
import sql { Row }
import server/db { Page, Tx }
import server/http { Request, Response }
import server/members
import server/members_sql
import server/verbs { Verbs }
import ./access { Administrator, Role }
import ./database { accounts }
import ./houses
import ./inputs { Paging }
import ./invitations

pub fn add_routes(edit router: http.Router<Text>) {
  // A code is never stored, so a retry can't be sent the same one.
  router.change("POST /people", invite, key: :ignored)
  router.change("POST /people/:id/invite-again", invite_again, key: :ignored)
  router.read("GET /people", list_people)
  router.change_after("POST /people/:id/disable", find_target, disable)
  router.change("POST /people/:id/enable", enable)
}

type Status = invited | active | disabled
data Person is Json { id: Text, name: Text, role: Role, house_id: Int?, status: Status }

fn Person.of(member: members.Member, house_id: Int?) -> Person {
  status: Status = if member.disabled {
    :disabled
  } else if member.invited {
    :invited
  } else {
    :active
  }

  Person { id: member.id, name: member.name, role: access.role_of(member.role), house_id, status }
}

data NewPerson is Json { name: Text, role: Role, house_id: Int? }

fn NewPerson.check_role(self) {
  error.check(@role != :administrator, "An administrator is added by the server's settings.")
  error.check(
    (@role == :mixer) == (@house_id is not none),
    "A mixer needs a house_id, and only a mixer has one.",
  )
}

// Whether the library has only just added this member. It adds everyone at rank 0, which is a
// mixer's, and `invite` then gives them a higher rank or a post house in the same change.
fn is_new(admin: Administrator, edit tx: Tx, member: members.Member) -> Bool {
  member.role == Int(Role.mixer)
    and tx.one<Int>("select house_id from {admin.mixers()} where member_id = {member.id}") is none
}

fn add_to_house(admin: Administrator, edit tx: Tx, id: Str, house_id: Int) {
  houses.check_exists(admin, edit tx, house_id)
  tx.execute("insert into {admin.mixers()} (member_id, house_id) values ({id}, {house_id})")
}

// Replies with a code, which the administrator hands over.
fn invite(admin: Administrator, edit tx: Tx, new: NewPerson) -> Response {
  new.check_role()
  (member, code) = invitations.issue(admin, edit tx, new.name)

  // The library takes the name of someone who hasn't accepted yet as a second invitation to them.
  // Here that could give them another role or post house.
  if not is_new(admin, edit tx, member) { fail error.conflict(code: "taken") }

  role = Int(new.role)
  members.set_role(edit tx, member.id, role, admin.over_people(), accounts)
  if new.house_id is some(house_id) { add_to_house(admin, edit tx, member.id, house_id) }

  person = Person.of(members.Member { ..member, role }, new.house_id)
  http.json(201, json.encode(person)).with_token("code", code)
}

// For a lost code or a forgotten password. The old password stops working, and every session ends.
fn invite_again(admin: Administrator, edit tx: Tx, id: Str) -> Response {
  name = error.found(
    tx.one<Text>("select name from {members_sql.member_names()} person where id = {id}")
  )
  members.set_password(edit tx, id, members.no_password(), admin.over_people(), accounts)
  (_, code) = invitations.issue(admin, edit tx, name)
  http.json_with_token(201, "code", code)
}

data Target { id: Text, is_administrator: Bool }

// A change can't read a role. Nobody's role ever changes, so it's safe to read beforehand.
fn find_target(_: Administrator, take _key: http.CallKey, id: Str) -> Target {
  Target { id, is_administrator: members_sql.get(id)?.role == Int(Role.administrator) }
}

// Ends every session of someone who has left, and keeps them from starting another. An
// administrator's unused codes end too.
fn disable(admin: Administrator, edit tx: Tx, target: Target) {
  members.disable(edit tx, target.id, admin.over_other(target.id), accounts)
  if target.is_administrator { invitations.end_tenure(edit tx, target.id) }
}

// They may sign in again. The sessions that were ended stay ended.
fn enable(admin: Administrator, edit tx: Tx, id: Str) {
  members.enable(edit tx, id, admin.over_other(id), accounts)
}

data Employment is Row { member_id: Text, house_id: Int }

fn list_people(admin: Administrator, request: Request, paging: Paging) -> Page<Person> {
  admin.viewer().while_signed_in(request, () => page_of_people(admin, paging))
}

fn page_of_people(admin: Administrator, paging: Paging) -> Page<Person> {
  wanted = paging.page()
  page = members_sql.list(wanted.after else "", wanted.limit)
  ids = page.items.map(member => copy member.id)
  employments = db.all<Employment>("select * from {admin.mixers()} where member_id = any({ids})")
  house_ids = Map.of(employments, each => (copy each.member_id, each.house_id))
  Page {
    items: page.items.map(member => Person.of(member, house_ids.get(member.id))),
    next: page.next,
  }
}
