// A service that approves component changes in sensor modules, and finds the production batch where
// each can begin. NOTES.md lists what must never happen, and `State.rules` in rules.stet stops it,
// whichever route tries.

import cores
import settings
import system
import server/auth
import server/config
import server/http
import server/members
import server/saved_state
import ./accounts
import ./building
import ./catalog
import ./customers
import ./deliveries
import ./instructions
import ./notices
import ./orders
import ./people
import ./privacy  // so that its claims are proved
import ./production
import ./reopening
import ./roles
import ./signing
import ./starts
import ./state { database }
import ./submission
import ./upgrade

fn add_routes(edit router: http.Router<Text>) {
  accounts.add_routes(edit router)
  people.add_routes(edit router)
  catalog.add_routes(edit router)
  customers.add_routes(edit router)
  production.add_routes(edit router)
  deliveries.add_routes(edit router)
  orders.add_routes(edit router)
  submission.add_routes(edit router)
  notices.add_routes(edit router)
  starts.add_routes(edit router)
  signing.add_routes(edit router)
  instructions.add_routes(edit router)
  reopening.add_routes(edit router)
  building.add_routes(edit router)
  router.health("/healthz", () => true)
}

fn sign_in(request: http.SignInRequest) -> auth.SignIn<Text> {
  members.identify_caller(request, database.members())
}

pub fn main() {
  system.private_file_modes()  // so that this machine's other users can't read what it saves
  host = settings.host("HOST") else "127.0.0.1"
  port = settings.port("PORT") else 8080
  http_config = http.Config {
    max_body: 65_536,
    cpu: 5s,  // An edit is checked against the whole plan.
    logged_params: ["id", "part", "module", "customer", "batch", "delivery"],
  }

  // Check the settings first, since opening the data may upgrade it, and that can't be undone.
  http_config.validate(host)
  with saved_state.Store = database.open() {
    upgrade.fill_in_answers()
    members.add_admin_from_env("ADMIN_NAME", "ADMIN_PASSWORD", database, roles.administrator_rank)
    cores.each(config.core_count(port), _ => {
      http.serve(
        host,
        port,
        http_config,
        sign_in,
        http.coded_errors,
        add_routes,
        store: database.upkeep(),
      )
    })
  }
}
