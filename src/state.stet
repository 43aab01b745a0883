// The stored data, and the rules that every change to it has to pass.
import server/saved_state { Tx }
import server/store
import ./roles { Role }

// The most forecasts that a model may contribute to one outlook. 0 leaves the model out.
pub type RunLimit = Int where 0 <= it <= 100

pub data Model { run_limit: RunLimit }

// The whole team may read every row, so none is `Private`.
pub type State { pub models: store.Table<Text, Model> = store.Table() }
pub State is store.Tables

pub const database = saved_state.Database<State>.new()

const max_models = 100

pub State is saved_state.Stored {
  keeps_members = true

  fn rules(before: State, after: State, edit tx: Tx) {
    State { models } = after  // A new table won't compile until it's listed here.

    is_admin = tx.role >= Role.admin.rank
    tx.guard_rule(
      "only an admin changes a model",
      models.all_changes(before.models, (_, _, _) => is_admin),
    )

    tx.guard_rule(
      "there are at most 100 models",
      models.size() <= max_models,
      message: "There are too many models.",
    )
  }
}
