// Decides which parts of a museum's digitized records may be published. NOTES.md lists the rules
// that must always hold.
//
// Settings: HOST, PORT, HOSTS (the service's host names), DATA (the folder for its data), and
// ADMIN_NAME and ADMIN_PASSWORD, which make the first account.

import cores
import settings
import system
import server/auth
import server/config
import server/http
import server/members
import server/saved_state
import ./access { Role }
import ./accounts
import ./agreements
import ./catalog
import ./collection
import ./images
import ./preview
import ./regions
import ./releases
import ./state { database }
import ./upcoming

fn add_routes(edit router: http.Router<Text>) {
  accounts.add_routes(edit router)
  regions.add_routes(edit router)
  agreements.add_routes(edit router)
  catalog.add_routes(edit router)
  images.add_routes(edit router)
  preview.add_routes(edit router)
  releases.add_routes(edit router)
  collection.add_routes(edit router)
  upcoming.add_routes(edit router)
  router.health("/healthz", () => true)
}

fn sign_in(request: http.SignInRequest) -> auth.SignIn<Text> {
  members.identify_caller(request, database.members())
}

fn main() {
  system.private_file_modes()  // so that this machine's other users can't read what it saves
  host = settings.host("HOST") else "127.0.0.1"
  port = settings.port("PORT") else 8080
  http_config = http.Config {
    max_body: 65_536,
    staff_role: Role.officer.rank,
    logged_params: ["id", "code"],
  }

  // Check the settings first, since opening the data may upgrade it, and that can't be undone.
  http_config.validate(host)
  with saved_state.Store = database.open(saved_state.Options { files: images.quota }) {
    members.add_admin_from_env("ADMIN_NAME", "ADMIN_PASSWORD", database, Role.admin.rank)
    cores.each(config.core_count(port), _ => {
      http.serve(
        host,
        port,
        http_config,
        sign_in,
        http.coded_errors,
        add_routes,
        store: database.upkeep(),
      )
    })
  }
}
