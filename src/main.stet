// An HTTP service that turns the timed answer events of mock exams into ranks and question
// statistics. NOTES.md lists the rules that must always hold, and README.md what checks each.
import cores
import keys
import settings
import system
import server/config
import server/http
import server/saved_state
import server/saved_state_disk
import ./access
import ./accounts
import ./corrections
import ./exams
import ./privacy  // Nothing calls it, but proving this program only covers what it imports.
import ./ranking
import ./results
import ./sittings
import ./state { database }
import ./statistics
import ./uploads

fn add_routes(edit router: http.Router<Text>) {
  accounts.add_routes(edit router)
  exams.add_routes(edit router)
  sittings.add_routes(edit router)
  uploads.add_routes(edit router)
  ranking.add_routes(edit router)
  corrections.add_routes(edit router)
  statistics.add_routes(edit router)
  results.add_routes(edit router)
  router.health("/healthz", () => true)
}

fn main() {
  system.private_file_modes()  // so that this machine's other users can't read what it saves
  host = settings.host("HOST") else "127.0.0.1"
  port = settings.port("PORT") else 8080
  admin_token = Keys.get("ADMIN_TOKEN") else fail settings.invalid("ADMIN_TOKEN", "is required")
  if not keys.has_min_size(admin_token, 16) {
    fail settings.invalid("ADMIN_TOKEN", "must have at least 16 bytes")
  }

  http_config = http.Config { max_body: 65_536, staff_role: access.admin_level }

  // Check the settings first, since opening the data may upgrade it, and that can't be undone.
  http_config.validate(host)
  with saved_state.Store = saved_state_disk.open(database) {
    cores.each(config.core_count(port), _ => {
      http.serve(
        host,
        port,
        http_config,
        request => access.sign_in(admin_token, request),
        http.coded_errors,
        add_routes,
        store: database.upkeep(),
      )
    })
  }
}
