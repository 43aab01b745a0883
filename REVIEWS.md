# Reviews

## 2027-01-07, after `leave_out`
One small bug, in `GET /runs`. No wrong outlook, lost data or panic was found.

Tried, on the built server:
- 7,200 random outlooks against a separate model of README.md's steps, with `leave_out`, runs of up
  to five years, seasons that cross New Year, and withdrawn runs. 759 were issued, and read back
  after a kill.
- Twelve callers uploading, deleting and issuing at once, through twelve kills. Also repeats under
  one key, strangers, each role, and a member who's removed during an upload or a download.
- Odd queries and dates, uploads that are cut short, and transfers that take seven minutes.
- A stored file that's cut short, changed or missing, a journal that's cut short, a linked data
  folder, and two servers on one folder. Damage was always refused, or broke off the download.
- 96,600 runs in 100 models with different histories. An outlook took about 3 seconds.

### Bug
**`GET /runs` ignores a `from` that it doesn't understand.**
- Input: model A has runs for 2015 to 2026. Send `GET /runs?limit=5&from=2020`, which is an easy
  slip beside the outlook's `from_year`. A date, a run's id or a `next` that's cut short does the
  same.
- Right answer: 400, with `field` as `from`. By rule 8 in NOTES.md, every query parameter of this
  route is either understood or refused.
- What it did: 200 with the first page, from 2015, and no warning. So a script that garbles `next`
  gets the first page over and over.
- The ticket that brought rule 8 also asked that documented names keep their answers. If that was
  meant to cover this, it's rule 8 that needs the exception.

### For the owner to decide
Each of these was seen. None breaks a written rule.
1. **`POST /issued` ignores a body.** With `name` and the season in the query, `curl -d leave_out=N`
   gets 201, and the doubtful run N is in the issued outlook's `downloads`. So does
   `--json '{"leave_out":"N","min_years":30}'`, which is issued with a `min_years` of 10. The summary
   doesn't show `leave_out`, and only an admin can delete the mistake. Should a body be refused?
2. **Leaving out one hindcast can remove a whole model.** A has hindcasts for 2015 to 2025, and B,
   uploaded later, for 2016 to 2025. Leaving out A's 2019 leaves them nine years in common, so the
   outlook has B alone. It's as documented, and the only sign is that A's forecast is excluded as
   `missing_hindcasts`.
3. **A query with `leave_out` stops working once the center acts.** When the doubtful run is deleted
   or withdrawn, it gets 400 `unknown_run`, which doesn't say which of up to 100 ids is at fault.
   NOTES.md has the withdrawn case as its open question.
4. **Issuing again under an old idempotency key saves nothing.** After an admin has deleted the
   issued outlook, the repeat gets 201 with the old id, and `GET /issued` stays empty. README.md says
   so, but the owner has only accepted that for uploads.
5. **`curl -C -` can't resume a download,** though a file may have 16 GiB and the reply says
   `accept-ranges: bytes`. It fails with error 33, since a range is only sent if `If-Range` has the
   file's ETag. README.md doesn't mention that.

## 2027-01-07, a second look
No new bug was found. The code hasn't changed since the review above, so its bug and questions stand.

Tried on the built server, where that review hadn't looked:
- Uploads that are gzipped, in a form, partial or chunked, other bytes under a used idempotency key,
  and two at once under one key. Also deleting the model, or stopping the server, during an upload.
- Ranges, deleting runs during their downloads, and paging through 3,000 runs while deleting them.
- Odd member names and passwords, and two admins who remove each other at once, 60 times.
- Writes that fail as on a full disk, and then a kill. Just what was acknowledged was kept.
- Data from before issued outlooks, which opened as it was. The old release then refused it.
- The issued outlooks' files missing, cut short or with a bit flipped. Damage was always refused.
- In 512 MB, 40 issued outlooks that share 54,000 runs, all withdrawn and then deleted. Also 100
  readers of one, readers that stall or hang up, and the largest outlook with 39,600 exclusions
  added. That one has 158 MB, and got a clean 507 there. With more memory it took 2 seconds.
- Seasons from the year 0 to 9999, with runs that last until 9999.

I didn't run slow/limits.py, or try a member's limit of 1 TiB.

### For the owner to decide
Each of these was seen. None breaks a written rule.
1. **Correcting a forecast's file can change the outlook's version, or its models.** A has a limit
   of 1, and its versions `5` and `6` both start on 2026-01-01. `6` was uploaded later, so it's
   selected. Correct `5` as README.md shows, and the outlook goes back to `5`, and from the years
   2011 to 2025 to the years 1991 to 2016. If those are two models, which then share too few years,
   the corrected one pushes the other out. This follows from the settled rule that the later upload
   wins a tie, but no label changed. Should a correction count as a later upload?
2. **`GET /runs?model=` lists every model's runs,** though `POST /runs` refuses an empty `model`. So
   a script that clears out `model=$MODEL` with that variable unset would be given everyone's runs,
   and an admin can delete them all. Should an empty name be refused?
3. **Logging in for each file can end a long upload.** While one upload is still sending, its member
   logs in 20 more times. The upload gets 401, "the session has ended", and has to start over. A
   member has at most 20 sessions, which is the library's default, and README.md doesn't say so.
4. **The server runs as usual with all of its runs' files missing.** Start it without `DATA/blobs`,
   as after an incomplete restore. The log has no warning of it until a download fails with 503.
   `GET /healthz` says `ok`, and `POST /issued` gets 201 for an outlook whose files are gone.
   README.md mentions a backup, but doesn't say how to make one.
5. **Removing a member loses their name.** Their runs and issued outlooks keep only an id, which
   `GET /members` no longer lists. NOTES.md has an admin do this for a forgotten password or a new
   role, so months later the service may not be able to say who issued an outlook.
