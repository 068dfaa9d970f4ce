// A diaper bank's service. Agencies request packs each month, the director allocates what's on
// hand, and volunteers hand it over. Any number of copies can share the database.
import cores
import keys
import settings
import system
import server/config
import server/db { Db }
import server/http
import ./access { Role }
import ./accounts
import ./agencies
import ./awards
import ./database
import ./losses
import ./month_steps
import ./months
import ./pickups
import ./releases
import ./reports
import ./requests
import ./reservations
import ./stock

fn add_routes(edit router: http.Router<access.Credential>) {
  accounts.add_routes(edit router)
  agencies.add_routes(edit router)
  stock.add_routes(edit router)
  months.add_routes(edit router)
  requests.add_routes(edit router)
  month_steps.add_routes(edit router)
  awards.add_routes(edit router)
  reservations.add_routes(edit router)
  pickups.add_routes(edit router)
  losses.add_routes(edit router)
  releases.add_routes(edit router)
  reports.add_routes(edit router)
  router.health("/healthz", () => true)
}

// HOSTS lists the names that the server answers to, and DATABASE_URL names the database.
fn main() {
  system.private_file_modes()  // so that this machine's other users can't read what it saves
  host = settings.host("HOST") else "127.0.0.1"
  port = settings.port("PORT") else 8080
  admin_token = Keys.get("ADMIN_TOKEN") else fail config.invalid("ADMIN_TOKEN", "it isn't set")
  if not keys.has_min_size(admin_token, 16) {
    fail config.invalid("ADMIN_TOKEN", "it's under 16 bytes, so it could be guessed")
  }

  http_config = http.Config { max_body: 65_536, staff_role: Int(Role.director) }

  // Check the settings first, since a migration can't be undone.
  http_config.validate(host)

  // Changes take turns (see `wait_for_turn` in access.stet), and at this level each sees what was
  // saved while it waited.
  var opened = db.open_from_settings(db.all_read_committed())
  opened.migrate<database.Migrations>()

  cores.each(config.core_count(port), _ => {
    with Db = opened {
      http.serve(
        host,
        port,
        http_config,
        request => access.sign_in(request, admin_token),
        http.json_errors,
        add_routes,
      )
    }
  })
}
