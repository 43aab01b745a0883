// Outlooks that wait for their turn, and deletions that wait for an issue.
import tasks
import server/scenarios { wait }
import /src/main { Alterations, with_altered_server }
import ./helpers/calls { get_outlook, issued_ids, log_in, try_issue }
import ./helpers/setups { admin_with_two_models, upload_forecasts }

with scenarios

test "an outlook that has waited a minute for its turn gets 429, and later ones are served" {
  with_altered_server(Alterations { has_slow_routes: true }, () => {
    admin = admin_with_two_models().with_timeout(2m)
    alone = get_outlook(admin)

    // Both turns are taken for 70 s, so one outlook would have to wait for 62 s, and one for 58.
    replies = tasks.map_index(4, i => {
      wait([0s, 0s, 8s, 12s][i])
      if i < 2 { admin.get("/slow") } else { get_outlook(admin) }
    })

    expect replies.map(reply => reply.status()) == [204, 204, 429, 200]
    expect replies[2].text_at("error") == "busy"
    expect replies[3].body == alone.body
    expect get_outlook(admin).body == alone.body
  })
}

test "an issue waits for its turn as an outlook does, and gets 429 after a minute" {
  with_altered_server(Alterations { has_slow_routes: true }, () => {
    admin = log_in("boss").with_timeout(2m)
    _ = upload_forecasts(admin, 1)
    replies = tasks.map_index(4, i => {
      wait([0s, 0s, 8s, 12s][i])
      if i < 2 { admin.get("/slow") } else { try_issue(admin, "x{i}", "min_years=1") }
    })

    expect replies.map(reply => reply.status()) == [204, 204, 429, 201]
    expect replies[2].text_at("error") == "busy"
    expect issued_ids(admin) == [replies[3].text_at("id")]
  })
}

test "a deletion waits while deletions are paused, and then goes through" {
  with_altered_server(Alterations { has_slow_routes: true }, () => {
    admin = log_in("boss").with_timeout(2m)
    run = "/runs/{upload_forecasts(admin, 1)[0]}"
    statuses = tasks.map_index(4, i => {
      wait([0s, 1s, 39s, 41s][i])
      match i {
        0 => admin.get("/pause").status()
        1 => admin.delete(run).status()
        else => admin.get(run).status()
      }
    })

    expect statuses == [204, 204, 200, 404]
  })
}
