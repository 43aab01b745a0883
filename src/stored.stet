// Reads what an outlook is chosen from out of the stored data.
import ./archive { Archive, RunDetails }
import ./season { Season }
import ./state { State }
import ./years { ModelLimit }

// Returns every run that isn't withdrawn, by model, version and start date.
pub fn stored_archive(state: State, season: Season, leave_out: Set<Text>) -> Archive {
  claim result.season == season and result.leave_out == leave_out
  claim every run in result.all_runs {
    state.uploads.row(run.id) is some(upload)
      and upload.labels == run.labels
      and not upload.is_withdrawn
  }

  claim every id: Text {
    if state.uploads.row(id) is some(upload) and not upload.is_withdrawn {
      any run in result.all_runs { run.id == id }
    }
  }

  // The index has this order too, but a proof can't tell that its walk visits each row just once.
  var rows = state.uploads.all().to_list()
  rows.retain(((_, upload)) => not upload.is_withdrawn)
  prove every id: Text {
    if state.uploads.row(id) is some(upload) and not upload.is_withdrawn {
      any row in rows { row.0 == id }
    }
  }

  var runs = rows.map(((id, upload)) => Frozen.of(RunDetails { id, labels: upload.labels }))
  runs.sort_by(run => (run.labels.model[..], run.labels.version[..], run.labels.start))
  Archive(season, runs, leave_out)
}

// Returns every model's limit, by its name.
pub fn stored_limits(state: State) -> List<ModelLimit> {
  claim result.all_distinct(limit => limit.model)
  claim every limit in result {
    state.models.row(limit.model) is some(model) and model.run_limit == limit.run_limit
  }

  claim every name: Text {
    if state.models.row(name) is not none {
      any limit in result { limit.model == name }
    }
  }

  rows = state.models.all().to_list()
  rows.map(((name, model)) => ModelLimit { model: name, run_limit: model.run_limit })
}
