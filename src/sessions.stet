// Signing in and out. Each edit suite signs in by itself, and gets a session of its own.
import error
import json { Json }
import server/account
import server/http { Anyone, NoLimit, Request, Response, SignedIn }
import server/members
import server/members_sql
import server/verbs { Verbs }
import ./access { Role }
import ./database { accounts }
import ./invitations

pub fn add_routes(edit router: http.Router<Text>) {
  router.with(members.slow, group => {
    group.write("POST /sign-in", begin_session)
    group.write("POST /accept-invitation", accept_invitation)
    group.write("POST /change-password", change_password)
  })

  router.read("GET /me", show_caller)
  router.write("POST /sign-out", end_session)
}

data Identity is Json { id: Text, name: Text, role: Role }

fn identify(member: members.Member) -> Response {
  identity = Identity { id: member.id, name: member.name, role: access.role_of(member.role) }
  http.json(200, json.encode(identity))
}

// The library slows a guesser down, and adds the session's token to the reply.
fn begin_session(_: Anyone<NoLimit>, request: Request) -> Response {
  members.log_in(
    request,
    members.login_in(request, "name"),
    accounts,
    (_, member) => identify(member),
  )
}

data Acceptance is Json { code: Text, password: account.Password }

// The person chooses their own password, and can then sign in.
fn accept_invitation(_: Anyone<NoLimit>, request: Request, sent: Acceptance) -> Response {
  invitations.accept(request, sent.code, sent.password, identify)
}

data PasswordChange is Json { old_password: account.Password, new_password: account.Password }

// Every session of theirs ends, and the reply has a new one's token.
fn change_password(caller: SignedIn<Text>, request: Request, sent: PasswordChange) -> Response {
  members.new_password(
    request,
    caller,
    sent.old_password,
    sent.new_password,
    accounts,
    (_, member) => identify(member),
  )
}

fn show_caller(caller: SignedIn<Text>) -> Response {
  member = error.found(members_sql.get(caller.id))

  // They may have been disabled while the request waited.
  if member.disabled { fail error.new(401, code: "session_ended") }
  identify(member)
}

fn end_session(caller: SignedIn<Text>, request: Request) -> Response {
  members.log_out(request, caller, accounts)
}
