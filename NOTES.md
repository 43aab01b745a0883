# Notes

## Open questions about the spec
1. **Does a model's limit count its hindcasts?** We count only forecasts, and each brings its
   hindcasts along. Otherwise a longer history would mean fewer forecasts. So a limit of 1 with
   30 years gives 31 files, though the spec says "no more runs than its limit".
2. **How many historical years are enough?** The spec doesn't say, but without a minimum, one
   forecast with a single hindcast would cut every model down to that year. We ask for 10, and an
   analyst can ask for any other number.
3. **Who gives way when the newest forecasts share too few years?** We favor keeping more models,
   and then newer forecasts, but always keep some model's newest. That can leave out a model that
   could have joined. If A's newest version has 2001 to 2024, B's has 1997 to 2020, and both have an
   older one with 1993 to 2016, then `min_years=24` gives A alone. The alternative is both older ones.
4. **What makes a run a hindcast?** The spec's labels don't say which kind a run is, so its dates
   decide. Last year's forecast can be one of this year's hindcasts.
5. **How many hindcasts does a forecast get for one year?** One, so that all years weigh the same.
6. **Is a forecast worth more than years of history?** We say so, down to `min_years`. One model's
   second forecast, or a new version whose hindcasts are still being uploaded, can cut every model
   from 30 years to 10. The alternative is to exclude that forecast, or to fix a reference period.
7. **Should a misspelled parameter be refused?** It's ignored, so `min_year=30` gets the default of
   10 with no warning.

## Rules that must always hold
1. A forecast is never paired with hindcasts from another model, version or starting month.
2. Every selected run covers the whole season: a forecast in the outlook's year, and a hindcast in
   its own.
3. All models use the same set of historical years, and no forecast comes without hindcasts. The
   years are all different, lie in the range that was asked for, and number at least `min_years`.
   Each one's season has ended.
4. No model contributes more forecasts than its limit, or the same one twice. A usable forecast is
   never passed over for an older one, and an outlook is empty only if no forecast is usable.
5. Every run is either in the outlook or excluded with a true reason.
6. A download is exactly the file that was uploaded under those labels, and an upload that was
   acknowledged is kept until its contributor or an admin deletes it.
7. Only the team sees anything, only contributors and admins upload, and only admins set limits.

## Other rules
- A season has 1 to 12 months. One that crosses New Year belongs to the year in which it begins.
- An outlook isn't saved. It's worked out from the runs and limits of that moment, even for a season
  in the past, so keep the reply to have a record of it.
- An outlook with no usable forecast is a 200 with no downloads, and still gives its reasons.
- Each forecast is judged alone, so a model may contribute forecasts of two versions. If they start
  on the same day, the later upload counts as the newer.
- A run that's over a year long may be both a forecast and another forecast's hindcast. If it's
  selected as either, it isn't listed as excluded.
- A limit of 0 leaves a model out, and its hindcasts then have no effect on the years.
- A model, a version and a start date name one run, and a second upload gets 409. So ensemble
  members that start on one day go in one file. To correct a run, delete it and upload it again,
  which gives it a new id.
- A model has to be registered before its runs are uploaded. Models and versions are compared
  exactly, including case. Each has 1 to 64 ASCII letters, digits, dots, hyphens or underscores, and
  begins with a letter or a digit.
- An upload is refused if its file is empty, it starts before 1900 or on a date that no time zone has
  reached, or its months begin before the month of its start.
- A removed member's runs stay. An admin may remove anyone but themselves. To change a role or
  replace a forgotten password, remove the member and add them again, after which only an admin can
  delete their earlier runs.
