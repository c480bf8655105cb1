// An API that follows a farm's coffee through washing and drying, and says how much it can pick.
// database.stet has the tables, and access.stet says who may do what. NOTES.md lists the rules that
// must always hold, and README.md says what checks each one.

import cores
import keys
import settings
import system
import server/config
import server/db { Db, Tx }
import server/http
import ./access
import ./crew
import ./database
import ./farms
import ./advice
import ./lots
import ./places
import ./people

fn add_routes(edit router: http.Router<Text>) {
  farms.add_routes(edit router)
  people.add_routes(edit router)
  places.add_routes(edit router)
  lots.add_routes(edit router)
  crew.add_routes(edit router)
  advice.add_routes(edit router)
  router.health("/healthz", () => true)
}

// HOSTS lists the names that the server answers to, and DATABASE_URL names the database.
fn main() {
  system.private_file_modes()  // so that this machine's other users can't read what it saves
  host = settings.host("HOST") else "127.0.0.1"
  port = settings.port("PORT") else 8080
  admin_token = Keys.get("ADMIN_TOKEN") else fail config.invalid("ADMIN_TOKEN", "it isn't set")
  if not keys.has_min_size(admin_token, 16) {
    fail config.invalid("ADMIN_TOKEN", "it's under 16 bytes, so it could be guessed")
  }

  http_config = http.Config { max_body: 65_536, staff_role: access.operator_rank }

  // Check the settings first, since a migration can't be undone.
  http_config.validate(host)

  // Letting a caller into a farm locks that farm, so its writes take turns across all copies of
  // the server, and what a handler has checked is still true when it commits.
  var opened = db.open_from_settings(db.all_read_committed())
  opened.migrate<database.Migrations>()

  // Up to four cores serve requests. They share what's created above, and the database's
  // connections. Each has its own copy of anything that's created inside this call
  // (`stet doc SERVICE.cores`).
  cores.each(config.core_count(port), _ => {
    with Db = opened {
      http.serve(
        host,
        port,
        http_config,
        request => access.sign_in(request, admin_token),
        http.json_errors,
        add_routes,
      )
    }
  })
}
