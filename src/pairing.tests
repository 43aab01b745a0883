import ./samples { autumn_archive, name, yearly }

fn staggered_runs() -> Archive {
  autumn_archive([
    yearly("CFS v2", "01-05", [2001, 2002, 2027]),
    yearly("CFS v2", "01-20", [2002, 2027]),
    yearly("CFS v3", "01-25", [2001, 2027]),
    yearly("BAM v2", "01-30", [2001, 2002, 2027]),
    [samples.run("CFS v2 2027-01-28 2027-01 2027-03")],
  ])
}

fn chosen(limit: Size, years: [Int]) -> List<Text> {
  newest_usable(staggered_runs(), "CFS", limit, years).map(pairing => name(pairing.forecast))
}

test "the newest forecasts are chosen, up to the limit" {
  expect chosen(0, [2001]).is_empty()
  expect chosen(2, [2001]) == ["v3 2027-01-25", "v2 2027-01-20"]
  expect chosen(9, [2001]) == ["v3 2027-01-25", "v2 2027-01-20", "v2 2027-01-05"]
}

test "a forecast that lacks a year doesn't use up the limit" {
  expect chosen(2, [2001, 2002]) == ["v2 2027-01-20", "v2 2027-01-05"]
  expect chosen(2, []).is_empty()
}

test "a forecast has one hindcast for each year" {
  pairing = newest_usable(staggered_runs(), "CFS", 1, [2001, 2002])[0]
  expect pairing.hindcasts.map(name) == ["v2 2001-01-05", "v2 2002-01-20"]
}

test "of two versions that start on one day, the later upload is the newer" {
  archive = autumn_archive([
    yearly("CFS v1", "01-05", [2001, 2027]),
    yearly("CFS v2", "01-05", [2001, 2027]),
  ])
  expect newest_usable(archive, "CFS", 1, [2001])[0].forecast.labels.version == "v2"
}
