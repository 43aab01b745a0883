// The routes for models. An admin registers each one, so that a misspelled name in an upload can't
// start a model with a limit of its own.
import json { Json }
import server/http { Request, Response, Staff }
import server/verbs { Verbs }
import ./labels { Name }
import ./state { database, Model, RunLimit }

pub fn add_routes(edit router: http.Router<Text>) { router.write("PUT /models/:name", set) }

data ModelSettings is Json { run_limit: RunLimit }
data ModelResponse is Json { name: Text, run_limit: Int }

fn set(admin: Staff<Text>, request: Request, name: Name, settings: ModelSettings) -> Response {
  database.write(request, admin, (state, _) => {
    status: u16 = if state.models.has(name) { 200 } else { 201 }
    state.models.put(name, Model { run_limit: settings.run_limit })
    http.json_of(status, ModelResponse { name, run_limit: settings.run_limit })
  })
}
