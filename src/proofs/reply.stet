// Lemmas that carry what's proved of an outlook over to the reply that shows it.
part of reply

proof fn shown_pairs_are_sound(
  state: State,
  archive: Archive,
  part: Contribution,
  years: [Int],
  model: ModelResponse,
) {
  require every run in archive.runs { state.uploads.row(run.id)?.labels == run.labels }
  require model.shows(part, years)
  require every pairing in part.pairings {
    is_forecast(archive, pairing.forecast, part.model) and is_paired(archive, pairing, years)
  }

  claim every forecast in model.forecasts {
    forecast.is_sound(state, model.name, archive.season, years)
  }

  prove every i in 0..model.forecasts.size {
    model.forecasts[i].is_sound(state, model.name, archive.season, years)
  } by {
    shown_pair_is_sound(state, archive, model.name, part.pairings[i], years, model.forecasts[i])
  }
}

proof fn shown_pair_is_sound(
  state: State,
  archive: Archive,
  model: Str,
  pairing: Pairing,
  years: [Int],
  shown: ForecastResponse,
) {
  require every run in archive.runs { state.uploads.row(run.id)?.labels == run.labels }
  require shown.shows(pairing, years)
  require is_forecast(archive, pairing.forecast, model) and is_paired(archive, pairing, years)
  claim shown.is_sound(state, model, archive.season, years)

  prove state.uploads.row(shown.id) is some(upload)
    and identical(upload.labels, pairing.forecast.labels)
  prove every i in 0..years.size {
    state.uploads.row(shown.hindcasts[i].id) is some(upload)
      and identical(upload.labels, pairing.hindcasts[i].labels)
  }
}

proof fn same_selection(models: [ModelResponse], parts: [Contribution]) {
  require models.size == parts.size
  require every i in 0..models.size {
    every id: Text { models[i].selects(id) == uses_run(parts[i].pairings, id) }
  }

  claim every id: Text {
    (any model in models { model.selects(id) }) == any part in parts { uses_run(part.pairings, id) }
  }
}
