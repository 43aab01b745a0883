// Runs the real server on a simulated network, disk and clock. The tests here try every route at
// once, and those about one subject are in scenes/.
import json
import tasks
import server/access_test { Customer }
import server/request_search
import server/scenarios { anonymous }
import server/verbs { Verbs }
import ./deletions
import ./outlook_request { in_turn }
import ./scenes/helpers/calls {
  fma_2027, get_outlook, issue, log_in, new_member, set_limit, upload_yearly,
}

const admin_settings: [Str] = ["ADMIN_NAME=boss", "ADMIN_PASSWORD=boss password"]

pub fn with_server(scene: fn()) { scenarios.run(main, settings: admin_settings, scene) }

// How a test's server differs from `main`, where the real one would take too long or too much data.
pub data Alterations { has_slow_routes: Bool = false, max_bytes_per_member: Size = 1 << 40 }

pub fn with_altered_server(alterations: Alterations, scene: fn()) {
  scenarios.run(() => altered_main(alterations), settings: admin_settings, scene)
}

fn altered_main(alterations: Alterations) -> u8 {
  quotas = attachments.Options { max_bytes_per_owner: alterations.max_bytes_per_member }
  {
    with slots.Slots = slots.SlotTable.new(),
        saved_state.Store = saved_state_disk.open(database, saved_state.Options { files: quotas }) {
      members.add_admin_from_env("ADMIN_NAME", "ADMIN_PASSWORD", database, Role.admin.rank)
      http.serve(
        "127.0.0.1",
        8090,
        http.Config { staff_role: Role.admin.rank },
        sign_in,
        http.coded_errors,
        router => {
          add_routes(edit router)
          if alterations.has_slow_routes { add_slow_routes(edit router) }
        },
        store: database.upkeep(),
      )
    }
  } catch _ {
    return 1
  }

  0
}

fn add_slow_routes(edit router: http.Router<Text>) {
  router.with(http.Options { time_limit: 2m }, group => {
    group.read("GET /slow", hold_a_turn)
    group.read("GET /pause", pause_deletions)
  })
}

// An outlook takes no simulated time, so this stands in for one that takes 70 seconds.
fn hold_a_turn(_: http.SignedIn<Text>) {
  in_turn(() => { _ = tasks.sleep(70s) })
}

// This stands in for a second try at issuing that takes 40 seconds.
fn pause_deletions(_: http.SignedIn<Text>) {
  deletions.pause_during(() => { _ = tasks.sleep(40s) })
}

test "anyone may ask whether the server is ready" with scenarios {
  with_server(() => { expect anonymous().get("/healthz").status() == 200 })
}

// The whole server is one team, so each "customer" is just some more of its members.
fn set_up_team(name: Str) -> Customer {
  admin = log_in("boss")
  analyst = new_member(admin, "{name}-analyst", :analyst)
  contributor = new_member(admin, "{name}-contributor", :contributor)
  expect set_limit(admin, name, 1).status() == 201
  expect set_limit(admin, "{name}-unused", 1).status() == 201
  _ = upload_yearly(contributor, "{name} v1", "01-05", [2001, 2027])
  expect get_outlook(analyst, "min_years=1", fma_2027).status() == 200
  _ = issue(analyst, name, "min_years=1", fma_2027)
  change =
    json.object().put("old_password", "{name}-spare password").put("new_password", "only mine now")
  expect new_member(admin, "{name}-spare", :analyst).put("/me/password", change.finish()).status()
    == 200
  Customer {
    people: [admin, contributor, analyst],
    refused: [
      (contributor, "POST PUT DELETE /* except /login /logout /me/password /issued /runs/*"),
      (analyst, "POST PUT DELETE /* except /login /logout /me/password /issued"),
    ],
  }
}

// These two find each route by themselves, including any that's added later.
test "each route refuses strangers, and members whose role is too low" with scenarios {
  set_time_limit(5m)
  access_test.run(with_server, set_up_team, [:shared("/*")])
}

test "no sequence of requests breaks a rule or gets a 500" (seed: request_search.Seed)
    with scenarios {
  request_search.run(with_server, seed, set_up_team)
}
