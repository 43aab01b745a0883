# Rainfall forecast file sets

An HTTP service that assembles a seasonal outlook's input files from staggered model runs.
Contributors upload labeled files. An analyst names a season, and gets each model's newest usable
forecasts, their hindcasts for one shared set of years, and a reason for every run that's excluded.
An outlook can be issued, which keeps it and its files on record.

## Running it

    stet build
    ADMIN_NAME=boss ADMIN_PASSWORD='a long password' tmp/main

It listens on `HOST` and `PORT` (127.0.0.1:8080), and keeps everything in the folder `DATA` (data).
The two admin settings add the first member, and are only needed once. In another shell:

    api=127.0.0.1:8080
    token=$(curl -s $api/login --json '{"name":"boss","password":"a long password"}' |
      sed 's/.*"token":"\([^"]*\)".*/\1/')
    auth="Authorization: Bearer $token"

    curl -H "$auth" -X PUT $api/models/CFS --json '{"run_limit":2}'
    for year in 2023 2024 2025 2026; do
      echo "rain in $year" | curl -H "$auth" -X POST -T - \
        "$api/runs?model=CFS&version=v2&start=$year-01-06&first_month=$year-01&last_month=$year-09"
    done
    curl -H "$auth" "$api/outlook?first_month=2026-02&last_month=2026-04&min_years=2&from_year=2024"

That selects the 2026 run with the hindcasts for 2024 and 2025, and excludes 2023 as
`year_not_used`. To fetch a file, `GET` its `download` path. To upload a real one, use `-T FILE`.

A download takes a single `Range` only if `If-Range` has the file's ETag, so `curl -C -` alone fails
with error 33. If this breaks off, run it again, and it resumes:

    file=$api/runs/ID/file
    etag=$(curl -sfI -H "$auth" $file | tr -d '\r' | sed -n 's/^etag: //p')
    curl -f -H "$auth" -H "If-Range: $etag" -C - -o FILE $file

`-f` keeps an error's text out of the file. Give each run its own FILE, since a correction is
another run, and curl would add its bytes to the old one's.

## Leaving a doubtful run out
An analyst who doesn't trust a file can ask for the outlook without it. This leaves out the run for
2024, so the years are 2023 and 2025:

    doubtful=$(curl -s -H "$auth" $api/runs | grep -o '"id":"[^"]*"' | sed -n 2p | cut -d'"' -f4)
    curl -H "$auth" "$api/outlook?first_month=2026-02&last_month=2026-04&min_years=2&leave_out=$doubtful"

`leave_out` has up to 100 run ids, separated by commas, in any order. Repeats count toward the 100,
and an empty value names no run. It changes no run and no other outlook. Each run that it names is
excluded as `left_out`, and the rest is worked out as if they weren't stored:
- A forecast's place goes to the next newest usable one.
- A hindcast's place goes to the next nearest. If it was that year's only one, every model loses the
  year, or else its forecast is excluded. So leaving out one hindcast can cost a whole model its
  place.

A piece that isn't a run's id gets 400 `unknown_run`, and so does an empty one or a withdrawn run's
id. More than 100 pieces get 400 `bad_request`. Both have `field` as `leave_out`. `POST /issued`
takes it too, and the saved exclusions show what was left out.

## Issuing an outlook, and correcting a run
    season='first_month=2026-02&last_month=2026-04&min_years=2&from_year=2024'
    first_id() { grep -o '"id":"[^"]*"' | head -1 | cut -d'"' -f4; }

    issued=$(curl -s -H "$auth" -X POST "$api/issued?name=FMA-2026&$season" | first_id)
    run=$(curl -s -H "$auth" "$api/outlook?$season" | first_id)

That puts the outlook on record, and finds its forecast. Suppose that file turns out to be wrong:

    curl -H "$auth" -X DELETE $api/runs/$run
    echo "corrected rain" | curl -H "$auth" -X POST -T - \
      "$api/runs?model=CFS&version=v2&start=2026-01-06&first_month=2026-01&last_month=2026-09"

    curl -H "$auth" $api/issued/$issued  # the same outlook, with the old run in `withdrawn`
    curl -H "$auth" $api/runs/$run       # `issued_in` has the issued outlooks that it reached
    curl -H "$auth" $api/runs/$run/file  # still "rain in 2026"
    curl -H "$auth" -X POST "$api/issued?name=FMA-2026b&$season"  # uses the corrected run

An issued outlook **uses** the runs in its `downloads`, and deleting one of those **withdraws** it.
It leaves `GET /runs` and new outlooks, and its labels are free for a correction, but its links keep
working. It still counts toward the limits on runs and space, its model can't be deleted, and
deleting it again gets 409 `in_use`. It goes for good when an admin deletes the last issued outlook
that uses it.

A correction counts as a later upload. So if two forecasts start on the same day, correcting one can
change which version or model is selected. To choose the other, name the correction in `leave_out`.

Issuing has the refusals of `GET /outlook`, and these, which are 409s:

| Error | When |
|-|-|
| `duplicate_name` | A kept issued outlook has exactly that name |
| `empty_outlook` | No forecast is selected |
| `too_large` | It has over 50,000 pairs of a forecast and a hindcast |
| `too_many_issued` | 1,000 are kept already |

## Routes
Each role may also do what those before it may: `analyst`, `contributor`, `admin`. An error is
`{"error": code, "message": text}`. A write that repeats an `idempotency-key` header is done once.

| Route | Who | What |
|-|-|-|
| `GET /outlook?first_month&last_month` | analyst | The season's files. It also takes `min_years` (10), `from_year`, `to_year` and `leave_out` |
| `POST /issued?name&first_month&last_month` | analyst | Issues the outlook for the query of `GET /outlook`, and gives a summary |
| `GET /issued` | analyst | Every summary, the latest first |
| `GET /issued/:id` | analyst | A summary, with its `outlook` and the ids of its `withdrawn` downloads |
| `DELETE /issued/:id` | admin | Deletes it, and the withdrawn runs that no other uses |
| `POST /runs?model&version&start&first_month&last_month` | contributor | Stores the body as a run's file |
| `GET /runs` | analyst | A page of runs. It takes `model`, `limit` (100), and the last page's `next` as `from` |
| `GET /runs/:id`, `GET /runs/:id/file` | analyst | A run's labels, size, SHA-256, `withdrawn` and `issued_in`, or its file |
| `DELETE /runs/:id` | its contributor, or an admin | Deletes a run, or withdraws one that's in use |
| `GET /models` | analyst | Lists them |
| `GET /members` | analyst | The `members`, and the `id` and `name` of each who was `removed`. Look up a `contributor` or an `issued_by` here |
| `PUT /models/:name` | admin | Registers or changes a model: `{"run_limit"}` |
| `DELETE /models/:name` | admin | Deletes a model that has no runs |
| `POST /members`, `DELETE /members/:id` | admin | Adds a member, `{"name", "password", "role"}`, or removes one, which frees their name |
| `POST /login` | anyone | `{"name", "password"}` gets a bearer `token` |
| `POST /logout`, `PUT /me/password` | analyst | The second takes `{"old_password", "new_password"}` |
| `GET /healthz` | anyone | Whether the server is ready |

`GET /outlook`, and `GET` and `POST` on `/runs` and `/issued`, refuse a parameter that they don't
take, such as `min_year`, with 400 `unknown_name` and the name in `field`. Their settings go in the
query. Apart from the upload, they refuse any body, even `{}`, with 400 `unexpected_body`.
`content-length: 0` isn't a body.

On `GET /runs`, `next` is null on the last page. A `from` has to be empty, for the first page, or a
`next` of that list with the same `model` or lack of one. Anything else gets 400 `bad_request`, with
`field` as `from`. A `next` keeps working with another `limit`, after a restart, and after runs are
deleted. A `model` with no value gets 400 `bad_request` too, with `field` as `model`.

It holds up to 100 models, with limits of up to 100 forecasts, and 100,000 runs. A file may have
16 GiB, and one member's files 1 TiB. At those limits an outlook takes about 1 to 20 seconds and a
few hundred MB of memory. Two are worked out at a time, and one that has waited a minute for its
turn gets 429 `busy`.

Issued outlooks are kept on disk, so 1,000 of 1 MB fit a server with 512 MB of memory. The store
also holds up to 350 MB of the disk in reserve. Data from an earlier release opens as it is, but
going back to that release can take a backup. `removed` lacks the members who were removed before
there was such a list.

More limits:
- Repeating an upload with its `idempotency-key` after the run was deleted replays the old reply
  and stores nothing. Use a new key to upload it again. Issuing again under an old key also replays
  the first reply, even after the issued outlook was deleted.
- A member has up to 20 tokens that work. Logging in once more ends the oldest, and any upload
  that's using it, so log in once for a batch of files. The oldest is the one that has gone longest
  without a new request.
- A stored file that's missing isn't noticed until it's downloaded, which gets 503. An outlook that
  uses it can still be issued.
- Deleting an issued outlook with 60,000 withdrawn runs holds up other writes for about 5 seconds,
  and their contributor's uploads for about 10 more.
- A removed member's download may run on for some seconds.

## Backing up and restoring
A whole backup is all of `DATA` from one moment: the records, and the runs' files in `DATA/blobs`. A
copy of a running server's folder may not fit together, so stop the server first, with Ctrl-C or
SIGTERM, and wait for it to exit. Then run this, and start it again:

    (umask 077 && tar -chf backup.tar -C "${DATA:-data}" .)

`-h` includes any subfolder that's linked to another disk. Keep the backup on another machine, and
keep it private, since it has the files and the members' password hashes.

To restore it, stop the server, and unpack all of it into a new folder, never over the old one:

    mkdir -m 700 restored && tar -xf backup.tar -C restored
    DATA=restored DATA_THERE=1 tmp/main

With `DATA_THERE=1`, the server won't start on a folder that has no records. It does start without
the runs' files, so download some and compare their `sha256`. Everything since the backup is undone,
so members who were removed since, old passwords and ended tokens work again. Repeat those changes
before you let the team in.

## How an outlook is chosen
These steps pass over the runs in `leave_out`.

1. A **forecast** is a run that covers every day of the season, so it starts by the first day.
2. Its **hindcast** for an earlier year has the same model, version and starting month, starts as
   many months ahead of that year's season, and covers it. If there are several, the one that starts
   on the nearest day of the month is used, and then the earlier one.
3. The **years** are all those, from `from_year` through `to_year`, whose season has ended (in UTC)
   and that every selected forecast has a hindcast for. There have to be `min_years` of them. If the
   newest forecasts share too few, some give way. The service tries starting from each model's
   newest forecast that has enough years. One forecast of each other model joins it, newest first,
   if enough years would be left. The try with the most models wins, and then the one that started
   from the newer forecast. More forecasts then join it in the same way, up to their limits. That
   isn't a full search. To insist on a period, give its two ends, and its length as `min_years`.
4. Each model contributes its newest forecasts that have all those years, up to its `run_limit`.

**One forecast can shorten every model's history,** since a forecast is worth more than years, down
to `min_years`. A second forecast with only 10 years of hindcasts, or a new version whose hindcasts
are still being uploaded, can cut all the models from 30 years to 10. `min_years` prevents that:
with `min_years=30`, that forecast is excluded instead.

The reply has `years`, `downloads` with each selected file once, and `models`. Each model has its
`forecasts` with their `hindcasts`, and its other runs under `excluded`, each with a `reason`:

| Reason | The run |
|-|-|
| `left_out` | Is named in `leave_out`. This comes before any other reason |
| `does_not_cover_season` | Doesn't cover the whole season in a year for which it could be used |
| `over_limit` | Is a forecast, but newer ones fill the model's limit |
| `too_few_years` | Is a forecast, but none whose model has a limit above 0 has hindcasts for `min_years` years |
| `missing_hindcasts` | Is a forecast that lacks hindcasts for its `missing_years` |
| `no_forecast` | Is from an earlier year, and no forecast of its model was selected |
| `other_version`, `other_start_month` | Is from an earlier year, and no selected forecast matches it |
| `year_not_used` | Is a hindcast for a year that isn't one of the outlook's |
| `nearer_hindcast` | Is a hindcast, but step 2 preferred another |

## What's proved, and what's tested
**Proved** of every outlook, for any stored runs and any season. A run that's withdrawn or in
`leave_out` doesn't count as a forecast or a hindcast here.
- A forecast is only paired with hindcasts of its own model, version and starting month. Of several
  for one year, it gets the nearest, as in step 2.
- Every selected run covers the whole season, in its own year.
- Every forecast has one hindcast for each of the same past years. Those are all different, lie
  from `from_year` through `to_year`, and number at least `min_years`. Each one's season has ended.
- No model contributes more forecasts than its limit, or the same one twice.
- A forecast that has hindcasts for all the outlook's years is passed over only if newer ones fill
  the limit. Of two that start on one day, the one with the greater id is the newer.
- An outlook is empty only if no model with a limit above 0 has a forecast with hindcasts for
  `min_years` of the wanted years whose season has ended.
- The reply's pairs are the selected ones. `downloads` has exactly their files, once each, with
  the stored labels, size and SHA-256, and the run's own path.
- Each of a model's runs that isn't withdrawn is either selected or excluded, and never both. A
  withdrawn run is neither.
- Each reason is true, and `missing_years` has just those of the outlook's years that the forecast
  lacks. No model lists an exclusion twice.
- A run in `leave_out` is never in `downloads`. It's excluded as `left_out`, and no other run is.

Which years are chosen is only tested, and that decides which models get in. Reading the query,
including `leave_out`, is only tested too. The proofs about an empty outlook and the reasons rely on
the next list's rule for a new run's dates.

**Proved** of every route that changes the stored data, and also checked on each change:
- Only an admin changes a model. A run is added by a contributor or an admin in their own name, is
  deleted or withdrawn only by its contributor or an admin, and is never otherwise edited or
  restored.
- A new run has a file that isn't empty, and starts in 1900 or later. Its months are in order, and
  begin no earlier than the month of its start.
- A new run's model is registered.
- An outlook is issued in a member's own name, and is saved and deleted together with its summary.
  Neither is ever edited, and only an admin deletes them.
- When an outlook is issued, each run that it uses is stored, and none is withdrawn.
- A model isn't deleted if any of its runs are found.
- A run is withdrawn only if an issued outlook is found to use it. One that isn't withdrawn is
  removed only if none is found.
- Only an admin adds to the names of removed members, and none is ever edited or deleted.
- No change goes past 100 models, 100,000 runs or 1,000 issued outlooks.

Finding a model's runs, and the issued outlooks that use a run, is only tested. Each issued outlook
is saved with a list of the runs that it uses. It's proved that the list is made from exactly its
`downloads`, but only tested that this is the list that's saved. That removing a member saves their
name is only tested too.

The proofs trust the library that stores the data, and that sign-in gives each caller the right
role. They say nothing of a request that panics or runs out of time or memory.

**Only checked on each change:**
- No two runs that aren't withdrawn share a model, a version and a start date, and no two issued
  outlooks share a name.
- A withdrawn run goes with the last issued outlook that's found to use it, and no sooner.

**Only tested:**
- Against a plain version of the rules, on generated runs that start from October to February:
  which years are chosen, including who gives way when the newest forecasts share too few, and that
  they're the same whether a run is left out or was never stored.
- On a simulated server: that valid requests are accepted, reading the query and refusing its
  unknown names, writing the JSON, today's date, an exclusion's message, that a later upload gets a
  greater id (also after a restart, or when the clock goes back), that a start in the future is
  refused, sign-in, who may read and who may manage members, a download's bytes, requests that race,
  the 429 after a minute's wait, and uploads through crashes, power failures and disk faults.
- Of issuing: that what's read back is the reply of `GET /outlook`, the refusals, repeats,
  `withdrawn` and `issued_in`, a withdrawn run's bytes and its count toward space, and issuing,
  withdrawing and deleting through races, crashes, power failures and disk faults.
- Of `leave_out`: its refusals, repeats and races, and that it changes no run and no other outlook.
- That a body, an empty value or a wrong `from` is refused, and that a real `next` gives just the
  later runs, whichever are deleted.
- That `GET /members` names everyone who was a member, through races, crashes and disk faults, and
  which token a 21st login ends.
- That a range has exactly the uploaded bytes.
- On the built server: a kill and a resumed download (test/run.stet), and the largest file, whole
  and resumed, paging through 100,000 runs, the largest and slowest outlooks, 100 runs left out of
  100,000, four outlooks at once in 512 MB, so many at once that some get 429, 1,000 issued outlooks
  in 512 MB and the refusal of one more, the largest ones, and issuing during steady deletions
  (slow/limits.py, which is run by hand).

Nothing checks that a file's contents match its labels. The commands for a backup and for resuming
were only tried by hand.
