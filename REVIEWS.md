# Reviews

## 2027-01-07, after `leave_out`
One small bug, in `GET /runs`. No wrong outlook, lost data or panic was found.

Tried, on the built server:
- 7,200 random outlooks against a separate model of README.md's steps, with `leave_out`, runs of up
  to five years, seasons that cross New Year, and withdrawn runs. 759 were issued, and read back
  after a kill.
- Twelve callers uploading, deleting and issuing at once, through twelve kills. Also repeats under
  one key, strangers, each role, and a member who's removed during an upload or a download.
- Odd queries and dates, uploads that are cut short, and transfers that take seven minutes.
- A stored file that's cut short, changed or missing, a journal that's cut short, a linked data
  folder, and two servers on one folder. Damage was always refused, or broke off the download.
- 96,600 runs in 100 models with different histories. An outlook took about 3 seconds.

### Bug
**`GET /runs` ignores a `from` that it doesn't understand.**
- Input: model A has runs for 2015 to 2026. Send `GET /runs?limit=5&from=2020`, which is an easy
  slip beside the outlook's `from_year`. A date, a run's id or a `next` that's cut short does the
  same.
- Right answer: 400, with `field` as `from`. By rule 8 in NOTES.md, every query parameter of this
  route is either understood or refused.
- What it did: 200 with the first page, from 2015, and no warning. So a script that garbles `next`
  gets the first page over and over.
- The ticket that brought rule 8 also asked that documented names keep their answers. If that was
  meant to cover this, it's rule 8 that needs the exception.

### For the owner to decide
Each of these was seen. None breaks a written rule.
1. **`POST /issued` ignores a body.** With `name` and the season in the query, `curl -d leave_out=N`
   gets 201, and the doubtful run N is in the issued outlook's `downloads`. So does
   `--json '{"leave_out":"N","min_years":30}'`, which is issued with a `min_years` of 10. The summary
   doesn't show `leave_out`, and only an admin can delete the mistake. Should a body be refused?
2. **Leaving out one hindcast can remove a whole model.** A has hindcasts for 2015 to 2025, and B,
   uploaded later, for 2016 to 2025. Leaving out A's 2019 leaves them nine years in common, so the
   outlook has B alone. It's as documented, and the only sign is that A's forecast is excluded as
   `missing_hindcasts`.
3. **A query with `leave_out` stops working once the center acts.** When the doubtful run is deleted
   or withdrawn, it gets 400 `unknown_run`, which doesn't say which of up to 100 ids is at fault.
   NOTES.md has the withdrawn case as its open question.
4. **Issuing again under an old idempotency key saves nothing.** After an admin has deleted the
   issued outlook, the repeat gets 201 with the old id, and `GET /issued` stays empty. README.md says
   so, but the owner has only accepted that for uploads.
5. **`curl -C -` can't resume a download,** though a file may have 16 GiB and the reply says
   `accept-ranges: bytes`. It fails with error 33, since a range is only sent if `If-Range` has the
   file's ETag. README.md doesn't mention that.
