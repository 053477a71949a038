// Signing in. Each edit suite signs in by itself, and gets a session of its own.
import json { Json }
import server/account
import server/http { Anyone, NoLimit, Request, Response }
import server/members
import server/password_reset
import server/verbs { Verbs }
import ./access { Role }
import ./database { accounts }

pub fn add_routes(edit router: http.Router<Text>) {
  router.with(members.slow, group => {
    group.write("POST /sign-in", sign_in)
    group.write("POST /accept-invitation", accept_invitation)
  })
}

data Identity is Json { id: Text, name: Text, role: Role }

fn identify(member: members.Member) -> Response {
  identity = Identity { id: member.id, name: member.name, role: access.role_of(member.role) }
  http.json(200, json.encode(identity))
}

// The library slows a guesser down, and adds the session's token to the reply.
fn sign_in(_: Anyone<NoLimit>, request: Request) -> Response {
  members.log_in(
    request,
    members.login_in(request, "name"),
    accounts,
    (_, member) => identify(member),
  )
}

data Acceptance is Json { code: Text, password: account.Password }

// The person chooses their own password, and can then sign in.
fn accept_invitation(_: Anyone<NoLimit>, request: Request, sent: Acceptance) -> Response {
  password_reset.finish(
    request,
    sent.code,
    sent.password,
    accounts,
    (_, member) => identify(member),
  )
}
