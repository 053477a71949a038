// A code only works during the tenure in which it was made. An administrator's tenure begins with
// their first invitation and ends when they're disabled, and one who comes back begins another. So
// one row ends all of a leaver's codes, however many they've made, or are still making.
import error
import sha256
import sql
import client/new_token { NewToken }
import server/account
import server/auth
import server/db { Tx }
import server/http { Request, Response }
import server/members
import server/password_reset
import ./access { Administrator, Tenures }
import ./database { accounts }

// The tenure of the codes whose makers weren't recorded. It ends with any administrator's.
const unknown_maker = 0

// Returns the person who has this name, and the code to hand them. They're added if they're new.
pub fn issue(admin: Administrator, edit tx: Tx, name: Str) -> (members.Member, NewToken) {
  code = auth.new_token()
  member = password_reset.invite_by_hand(edit tx, name, code, admin.over_people(), accounts)
  tx.execute("""
    insert into {access.tenures()} (admin_id) values ({admin.id()})
    on conflict (admin_id) do nothing
    """)
  tx.execute("""
    insert into {access.invitations()} (member_id, code_hash, tenure_id)
    values ({member.id}, {code.hash[..]},
      (select id from {access.tenures()} where admin_id = {admin.id()}))
    on conflict (member_id)
      do update set code_hash = excluded.code_hash, tenure_id = excluded.tenure_id
    """)

  (member, code)
}

// Ends every unused code that this administrator made, or may have made.
pub fn end_tenure(edit tx: Tx, admin_id: Str) {
  tx.execute("delete from {access.tenures()} where admin_id = {admin_id} or id = {unknown_maker}")
}

// The tenure in which the code was made, or no row if that has ended.
fn tenure_of(code: Str) -> sql.Writable<Tenures, sql.Everyone> {
  hash = sha256.sha256(code)
  access.tenures().where("""
    id = coalesce(
      (select invitation.tenure_id from {access.invitations()}
        where invitation.code_hash = {hash[..]}),
      {unknown_maker})
    """)
}

// This is how the library refuses a spent code.
fn bad_code() -> error.Error { error.forbidden("bad_code", code: "bad_code") }

// Sets the password of whoever the code was made for, and replies as `respond` does.
pub fn accept(
  request: Request,
  code: Str,
  password: account.Password,
  respond: pure fn(members.Member) -> Response,
) -> Response {
  // The library would go on to judge the password, which it doesn't do for a spent code.
  if password_reset.is_valid_code(code, accounts) {
    _ = db.one<Int>("select id from {tenure_of(code)}") else fail bad_code()
  }

  password_reset.finish(request, code, password, accounts, (tx, member) => {
    // With this lock, a disabling either waits for the password to be saved, or is seen here.
    _ = tx.one<Int>("select id from {tenure_of(code)} for share") else fail bad_code()
    respond(member)
  })
}
