// The Loudness Delivery Portal, where post houses file loudness reports and a broadcaster reviews
// them. Any number of copies can share the database. NOTES.md has the rules that must always hold.

import cores
import settings
import system
import server/config
import server/db { Db }
import server/db_group
import server/http
import server/members
import server/members_sql
import server/session { Sessions }
import server/session_sql
import ./access { Role }
import ./database { accounts }
import ./houses
import ./ledger
import ./people
import ./readiness
import ./readiness_sheet
import ./reports
import ./reviews
import ./report_sheet
import ./seasons
import ./sessions
import ./specs

// Reports are only saved by the function that keeps their rules.
claim never uses db_group.update except [ledger.update]

// A session can end while its request waits, so these are only read where it's checked again. The
// library does that in a change.
claim before access.Viewer.reports(_) inside access.Viewer.while_signed_in, db.change { true }
claim before access.Viewer.episodes(_) inside access.Viewer.while_signed_in, db.change { true }
claim before access.Viewer.seasons(_) inside access.Viewer.while_signed_in, db.change { true }
claim before access.specs() inside access.Viewer.while_signed_in, db.change { true }
claim before members_sql.list(_, _) inside access.Viewer.while_signed_in, db.change { true }

claim before access.Reviewer.post_houses(_) inside access.Viewer.while_signed_in, db.change { true }

claim before access.Administrator.post_houses(_) inside access.Viewer.while_signed_in, db.change {
  true
}

// Every disabling is checked in its own transaction, so nobody disables themselves.
claim before members.disable(_, id, _, _) inside db.change {
  access.Administrator.over_other(_, id) returned _
}

// No other route gets the permission that covers administrators, so none can take one over.
claim never uses members.allowed_by_app except [people.disable, people.enable]

fn add_routes(edit router: http.Router<Text>) {
  // Only these routes answer without a session.
  claim before http.Router.adds(_, route, _) {
    route.entry is :credential | :maybe_staff | :staff
      or route.text == "POST /sign-in"
      or route.text == "POST /accept-invitation"
      or route.text == "GET /healthz"
  }

  sessions.add_routes(edit router)
  houses.add_routes(edit router)
  people.add_routes(edit router)
  specs.add_routes(edit router)
  seasons.add_routes(edit router)
  reports.add_routes(edit router)
  reviews.add_routes(edit router)
  report_sheet.add_routes(edit router)
  readiness.add_routes(edit router)
  readiness_sheet.add_routes(edit router)
  router.health("/healthz", () => true)
}

// HOSTS lists the names that the server answers to, and DATABASE_URL names the database.
pub fn main() {
  system.private_file_modes()  // so that this machine's other users can't read what it saves
  host = settings.host("HOST") else "127.0.0.1"
  port = settings.port("PORT") else 8080
  http_config = http.Config { max_body: 65_536, staff_role: Int(Role.reviewer) }

  // Check the settings first, since a migration can't be undone.
  http_config.validate(host)
  session.bearer_only()

  // Transactions behave as if they ran one at a time, across all copies of the server. So what a
  // handler has checked is still true when it commits.
  var opened = db.open_from_settings(db.all_serializable())
  opened.migrate<database.Migrations>()
  with Db = opened {
    members.add_admin_from_env("ADMIN_NAME", "ADMIN_PASSWORD", accounts, Int(Role.administrator))
  }

  cores.each(config.core_count(port), _ => {
    with Db = opened, Sessions = session_sql.in_db() {
      http.serve(
        host,
        port,
        http_config,
        request => members_sql.identify_caller(request, accounts),
        http.json_errors,
        add_routes,
      )
    }
  })
}
