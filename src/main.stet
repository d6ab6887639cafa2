// Molds and Masters follows a creature workshop's sculptures through their molds and casts, and
// plans how to remake a damaged piece. Any number of copies can share the database.
//
// workshop/ has the rules, which use no database. The modules beside this one have the routes.
// NOTES.md lists what must always hold.

import cores
import keys
import settings
import system
import tasks
import server/config
import server/db { Db }
import server/http
import ./access { Bearer, Role }
import ./accounts
import ./approvals
import ./clashes
import ./database
import ./errors
import ./materials
import ./pieces
import ./plans
import ./steps

fn add_routes(edit router: http.Router<Bearer>) {
  accounts.add_routes(edit router)
  materials.add_routes(edit router)
  clashes.add_routes(edit router)
  pieces.add_routes(edit router)
  plans.add_routes(edit router)
  approvals.add_routes(edit router)
  steps.add_routes(edit router)
  router.health("/healthz", () => is_database_up())
}

// One that doesn't answer promptly counts as down, so that a monitor isn't left waiting.
fn is_database_up() -> Bool {
  answer = tasks.limit_waits(1.5s, () => db.one<Int>("select 1")) catch _ { return false }
  answer == 1
}

// HOSTS lists the names that the server answers to, and DATABASE_URL names the database.
pub fn main() {
  system.private_file_modes()  // so that this machine's other users can't read what it saves
  host = settings.host("HOST") else "127.0.0.1"
  port = settings.port("PORT") else 8080
  admin_token = Keys.get("ADMIN_TOKEN") else fail config.invalid("ADMIN_TOKEN", "it isn't set")
  if not keys.has_min_size(admin_token, 16) {
    fail config.invalid("ADMIN_TOKEN", "it's under 16 bytes, so it could be guessed")
  }

  http_config = http.Config { max_body: 65_536, staff_role: Int(Role.supervisor) }

  // Check the settings first, since a migration can't be undone.
  http_config.validate(host)

  // Transactions behave as if they ran one at a time, across all copies of the server. So what a
  // handler has checked is still true when it commits.
  var opened = db.open_from_settings(db.all_serializable())
  opened.migrate<database.Migrations>()

  // Up to four cores serve requests. They share what's created above, and the database's
  // connections. Each has its own copy of anything that's created inside this call.
  cores.each(config.core_count(port), _ => {
    with Db = opened {
      http.serve(
        host,
        port,
        http_config,
        request => access.sign_in(request, admin_token),
        errors.reply,
        add_routes,
      )
    }
  })
}
