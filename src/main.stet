// A drop box for cleaners' pictures of finished hotel rooms, which spots reused ones. NOTES.md
// lists the rules that must always hold, and README.md says how each is checked.

import cores
import settings
import system
import server/auth
import server/config
import server/http
import server/members
import server/saved_state
import ./accounts
import ./downloads
import ./hotels
import ./photos
import ./privacy
import ./reviews
import ./serials
import ./state { database, supervisor_role }
import ./tracing
import ./uploads
import ./visits

fn add_routes(edit router: http.Router<Text>) {
  accounts.add_routes(edit router)
  hotels.add_routes(edit router)
  visits.add_routes(edit router)
  uploads.add_routes(edit router)
  photos.add_routes(edit router)
  serials.add_routes(edit router)
  downloads.add_routes(edit router)
  reviews.add_routes(edit router)
  tracing.add_routes(edit router)
  router.health("/healthz", () => true)
}

fn sign_in(request: http.SignInRequest) -> auth.SignIn<Text> {
  members.identify_caller(request, database.members())
}

pub fn main() {
  system.private_file_modes()  // so that this machine's other users can't read what it saves
  host = settings.host("HOST") else "127.0.0.1"
  port = settings.port("PORT") else 8080
  http_config = http.Config { max_body: 65_536, staff_role: supervisor_role, logged_params: ["id"] }

  // Check the settings first, since opening the data may upgrade it, and that can't be undone.
  http_config.validate(host)
  with saved_state.Store = database.open() {
    accounts.add_admin_from_env()
    serials.number_old_photos()
    cores.each(config.core_count(port), _ => {
      http.serve(
        host,
        port,
        http_config,
        sign_in,
        http.coded_errors,
        add_routes,
        store: database.upkeep(),
      )
    })
  }
}
