// A work camp's rooms, shared by workers on opposite rotations. Any number of copies of this server
// can share the database. NOTES.md lists the rules that must always hold.

import cores
import keys
import settings
import system
import server/config
import server/db { Db }
import server/http
import ./access { Role }
import ./database
import ./planner
import ./rooms
import ./employers
import ./workers
import ./reports
import ./pairing
import ./collisions
import ./bills
import ./housekeeping

fn add_routes(edit router: http.Router<Text>) {
  rooms.add_routes(edit router)
  employers.add_routes(edit router)
  workers.add_routes(edit router)
  reports.add_routes(edit router)
  pairing.add_routes(edit router)
  collisions.add_routes(edit router)
  bills.add_routes(edit router)
  housekeeping.add_routes(edit router)
  router.health("/healthz", () => true)
}

// HOSTS lists the names that the server answers to, and DATABASE_URL names the database.
pub fn main() {
  system.private_file_modes()
  host = settings.host("HOST") else "127.0.0.1"
  port = settings.port("PORT") else 8080
  manager_token =
    Keys.get("MANAGER_TOKEN") else fail config.invalid("MANAGER_TOKEN", "it isn't set")
  if not keys.has_min_size(manager_token, 16) {
    fail config.invalid("MANAGER_TOKEN", "it's under 16 bytes, so it could be guessed")
  }

  http_config = http.Config { max_body: 65_536, staff_role: Int(Role.manager) }

  // Check the settings first, since a migration can't be undone.
  http_config.validate(host)

  var opened = db.open_from_settings(db.all_read_committed())
  opened.migrate<database.Migrations>()
  with Db = opened { db.transaction(tx => planner.repair_after_upgrade(edit tx)) }

  cores.each(config.core_count(port), _ => {
    with Db = opened {
      http.serve(
        host,
        port,
        http_config,
        request => access.sign_in(request, manager_token),
        http.json_errors,
        add_routes,
      )
    }
  })
}
