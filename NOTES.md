# Notes

## Open questions about the spec
1. **Does a model's limit count its hindcasts?** We count only forecasts, and each brings its
   hindcasts along. Otherwise a longer history would mean fewer forecasts.
2. **How many historical years are enough?** The spec doesn't say, but without a minimum, one
   forecast with a single hindcast would cut every model down to that year. We ask for 10, and an
   analyst can ask for any other number.
3. **Who gives way when the newest forecasts share too few years?** We favor keeping more models,
   and then newer forecasts.
4. **What makes a run a hindcast?** The spec's labels don't say which kind a run is, so its dates
   decide. Last year's forecast can be one of this year's hindcasts.
5. **How many hindcasts does a forecast get for one year?** One, so that all years weigh the same.

## Rules that must always hold
1. A forecast is never paired with hindcasts from another model, version or starting month.
2. Every selected run covers the whole season: a forecast in the outlook's year, and a hindcast in
   its own.
3. All models use the same set of historical years, and no forecast comes without hindcasts.
4. No model contributes more forecasts than its limit, and a usable forecast is never passed over
   for an older one.
5. Every run is either in the outlook or excluded with a true reason.
6. A download is exactly the file that was uploaded under those labels, and an upload that was
   acknowledged is kept until its contributor or an admin deletes it.
7. Only the team sees anything, only contributors and admins upload, and only admins set limits.
