// A service that assembles a seasonal outlook's input files from model runs. NOTES.md lists the
// rules that must always hold, and README.md says what is proved and what is only tested.
//
// The routes are in accounts, models, runs, outlook_route and issued. An outlook is made in these
// steps, of which 2 to 5 use no port and are covered by claims:
// 1. outlook_request checks the query, waits for a turn, and calls `reply.respond` in one read of
//    the stored data. state has the tables, and state_rules says how they may change.
// 2. stored reads the tables into plain values: each model's limit, and an Archive of the runs.
// 3. archive says which of those runs is a forecast's hindcast for a year.
// 4. outlook assembles the selection. years chooses the shared years, and pairing then chooses
//    each model's forecasts and their hindcasts.
// 5. reply, which drives 2 to 4, turns the selection into what the analyst gets, with a reason
//    from exclusions for every other run.
// 6. outlook_route sends that reply. Or else draft packs it, and issued saves it.

import cores
import settings
import system
import server/attachments
import server/auth
import server/config
import server/http
import server/members
import server/saved_state
import server/saved_state_disk
import server/slots
import ./accounts
import ./issued
import ./models
import ./outlook_route
import ./roles { Role }
import ./runs
import ./state { database, max_runs }

fn add_routes(edit router: http.Router<Text>) {
  accounts.add_routes(edit router)
  models.add_routes(edit router)
  runs.add_routes(edit router)
  outlook_route.add_routes(edit router)
  issued.add_routes(edit router)
  router.health("/healthz", () => true)
}

fn sign_in(request: http.SignInRequest) -> auth.SignIn<Text> {
  members.identify_caller(request, database.members())
}

// HOSTS lists the names that the server answers to, and DATA is the folder for its data.
fn main() {
  system.private_file_modes()  // so that this machine's other users can't read what it saves
  host = settings.host("HOST") else "127.0.0.1"
  port = settings.port("PORT") else 8080

  http_config = http.Config {
    max_body: 65_536,
    staff_role: Role.admin.rank,
    // The log shows these for each write, so they mustn't be secrets.
    logged_params: ["id", "name"],
  }

  quotas = attachments.Options { max_bytes_per_owner: 1 << 40, max_files_per_owner: max_runs }

  // Check the settings first, since opening the data may upgrade it, and that can't be undone.
  http_config.validate(host)
  with slots.Slots = slots.SlotTable.new(),
      saved_state.Store = saved_state_disk.open(database, saved_state.Options { files: quotas }) {
    members.add_admin_from_env("ADMIN_NAME", "ADMIN_PASSWORD", database, Role.admin.rank)
    cores.each(config.core_count(port), _ => {
      http.serve(
        host,
        port,
        http_config,
        sign_in,
        http.coded_errors,
        add_routes,
        store: database.upkeep(),
      )
    })
  }
}
