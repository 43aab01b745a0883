// The routes for models. An admin registers each one, so that a misspelled name in an upload can't
// start a model with a limit of its own.
import error
import json { Json }
import server/http { Request, Response, SignedIn, Staff }
import server/verbs { Verbs }
import ./labels { Name }
import ./roles { check_role }
import ./state { database, max_models, Model, RunLimit }

pub fn add_routes(edit router: http.Router<Text>) {
  router.read("GET /models", list)
  router.write("PUT /models/:name", set)
  router.write("DELETE /models/:name", delete)
}

data ModelSettings is Json { run_limit: RunLimit }
data ModelResponse is Json { name: Text, run_limit: Int }

fn set(admin: Staff<Text>, request: Request, name: Name, settings: ModelSettings) -> Response {
  database.write(request, admin, (state, tx) => {
    check_role(tx, :admin)
    is_new = not state.models.has(name)
    if is_new and state.models.size() >= max_models {
      fail error.conflict("There are too many models.")
    }

    status: u16 = if is_new { 201 } else { 200 }
    state.models.put(name, Model { run_limit: settings.run_limit })
    http.json_of(status, ModelResponse { name, run_limit: settings.run_limit })
  })
}

data ModelsResponse is Json { models: List<ModelResponse> }

fn list(_: SignedIn<Text>) -> ModelsResponse {
  models = database.state().models.all().to_list()
  ModelsResponse {
    models: models.map(((name, model)) => ModelResponse { name, run_limit: model.run_limit }),
  }
}

fn delete(admin: Staff<Text>, request: Request, name: Str) -> Response {
  database.write(request, admin, (state, tx) => {
    check_role(tx, :admin)
    _ = error.found(state.models.get(name))
    if state.has_runs(name) {
      fail error.conflict("This model still has runs.", code: "has_runs")
    }

    state.models.remove(name)
    http.empty(204)
  })
}
