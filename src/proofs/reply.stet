// Lemmas that carry what's proved of an outlook over to the reply that shows it.
part of reply

proof fn shown_pairs_are_sound(
  state: State,
  archive: Archive,
  part: Contribution,
  years: [Int],
  model: ContributionResponse,
) {
  require every run in archive.runs {
    state.uploads.row(run.id) is some(upload)
      and upload.labels == run.labels
      and not upload.is_withdrawn
  }

  require model.shows(part, years)
  require every pairing in part.pairings {
    is_forecast(archive, pairing.forecast, part.model) and is_paired(archive, pairing, years)
  }

  claim every forecast in model.forecasts {
    forecast.is_sound(state, model.name, archive.season, years)
  }
}

proof fn same_selection(models: [ContributionResponse], parts: [Contribution]) {
  require models.size == parts.size
  require every i in 0..models.size {
    every id: Text { models[i].selects(id) == uses_run(parts[i].pairings, id) }
  }

  claim every id: Text {
    (any model in models { model.selects(id) }) == any part in parts { uses_run(part.pairings, id) }
  }
}
