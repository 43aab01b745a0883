# Rainfall forecast file sets

This HTTP service gathers the files that a rainfall team needs for a seasonal outlook. Several
centers each run a weather model, and they start their runs on different days. A **run** is one
file, labeled with its model, version, start date and the months that it covers. A run that covers
the coming season is a **forecast**.

Every model has a bias, such as always making too much rain in March. To measure it, the team needs
**hindcasts**, which are runs of the same model for past years, whose real rainfall is known. The
bias changes with the model's version and with the month in which it starts, so a forecast can only
be corrected by hindcasts that match it in both.

Contributors upload runs, and an analyst names a season. The service replies with an **outlook**,
which has each model's newest usable forecasts, their hindcasts for one shared set of years, and a
reason for every run that's excluded. An outlook can also be **issued**, which keeps it and its
files on record. The service only chooses files. It never looks inside one, or corrects a bias.

## Getting your first outlook
You need `stet`, and curl 7.82 or later. Build the server and start it:

    stet build
    ADMIN_NAME=boss ADMIN_PASSWORD='a long password' tmp/main

It listens on `HOST` and `PORT` (127.0.0.1:8080), and keeps everything in the folder `DATA` (data).
The two admin settings add the first member, and are only needed once. In another shell, log in:

    api=127.0.0.1:8080
    token=$(curl -s $api/login --json '{"name":"boss","password":"a long password"}' |
      sed 's/.*"token":"\([^"]*\)".*/\1/')
    auth="Authorization: Bearer $token"

Register a model that may contribute up to two forecasts, and upload a January run for each of four
years. These files hold a line of text. To upload a real one, use `-T FILE` in place of `-T -`.

    curl -H "$auth" -X PUT $api/models/CFS --json '{"run_limit":2}'
    for year in 2023 2024 2025 2026; do
      echo "rain in $year" | curl -H "$auth" -X POST -T - \
        "$api/runs?model=CFS&version=v2&start=$year-01-06&first_month=$year-01&last_month=$year-09"
    done

Ask for the outlook for February to April 2026, and download each file that it lists. An outlook
usually needs ten years of hindcasts, so this one asks for only two, from 2024 on.

    mkdir -p tmp/outlook && cd tmp/outlook
    season='first_month=2026-02&last_month=2026-04&min_years=2&from_year=2024'
    curl -fsS -H "$auth" -o outlook.json "$api/outlook?$season"
    for download in $(grep -o '"download":"[^"]*"' outlook.json | cut -d'"' -f4); do
      curl -fsS -H "$auth" -OJ "$api$download"
    done
    ls

The folder now has the forecast for 2026 and the hindcasts for 2024 and 2025. Each is named by its
model, version, start date and id, as in `CFS_v2_2026-01-06_ID`. outlook.json pairs the forecast
with its hindcasts, and says that the run of 2023 is excluded as `year_not_used`.

## How an outlook is chosen
The service takes these steps. They pass over any runs that the analyst names in `leave_out`, and
any that are withdrawn. "Special cases" explains both.

1. A **forecast** is a run that covers every day of the season, so it starts by the first day.
2. Its **hindcast** for an earlier year has the same model, version and starting month, starts as
   many months ahead of that year's season, and covers it. If there are several, the one that starts
   on the nearest day of the month is used, and then the earlier one. Dates alone decide this, so
   last year's forecast can be one of this year's hindcasts.
3. The **years** are all those, from `from_year` through `to_year`, whose season has ended (in UTC)
   and that every selected forecast has a hindcast for. There have to be `min_years` of them. If the
   newest forecasts share too few, some give way. The service tries starting from each model's
   newest forecast that has enough years. One forecast of each other model joins it, newest first,
   if enough years would be left. The try with the most models wins, and then the one that started
   from the newer forecast. More forecasts then join it in the same way, up to their limits. That
   isn't a full search, and it always keeps some model's newest, so it can shut out a model that an
   older version would have let in. To insist on a period, give its two ends, and its length as
   `min_years`.
4. Each model contributes its newest forecasts that have all those years, up to its `run_limit`. The
   limit counts forecasts only, so a limit of 1 with 30 years gives 31 files.

**One forecast can shorten every model's history,** since a forecast is worth more than years, down
to `min_years`. Otherwise a December start would be lost whenever its hindcasts are one year out of
step with January's. But a second forecast with only 10 years of hindcasts, or a new version whose
hindcasts are still being uploaded, can cut all the models from 30 years to 10. `min_years` prevents
that: with `min_years=30`, that forecast is excluded instead.

The reply has `years`, `downloads` with each selected file once, and `models`. Each model has its
`forecasts` with their `hindcasts`, and its other runs under `excluded`, each with a `reason`:

| Reason | The run |
|-|-|
| `left_out` | Is named in `leave_out`. This comes before any other reason |
| `does_not_cover_season` | Doesn't cover the whole season in a year for which it could be used |
| `over_limit` | Is a forecast, but newer ones fill the model's limit |
| `too_few_years` | Is a forecast, but none whose model has a limit above 0 has hindcasts for `min_years` years |
| `missing_hindcasts` | Is a forecast that lacks hindcasts for its `missing_years` |
| `no_forecast` | Is from an earlier year, and no forecast of its model was selected |
| `other_version`, `other_start_month` | Is from an earlier year, and no selected forecast matches it |
| `year_not_used` | Is a hindcast for a year that isn't one of the outlook's |
| `nearer_hindcast` | Is a hindcast, but step 2 preferred another |

## Special cases
These examples go on from the first one, in the same shell.

### Resuming a download
A download takes a single `Range` only if `If-Range` has the file's ETag, so `curl -C -` alone fails
with error 33. Use these commands instead, with the run's id for ID and a name of your own for FILE.
If the download breaks off, run them again, and it resumes:

    file=$api/runs/ID/file
    etag=$(curl -sfI -H "$auth" $file | tr -d '\r' | sed -n 's/^etag: //p')
    curl -f -H "$auth" -H "If-Range: $etag" -C - -o FILE $file

`-f` keeps an error's text out of the file. Give each run its own FILE, since a correction is
another run, and curl would add its bytes to the old one's.

### Leaving a doubtful run out
An analyst who doesn't trust a file can ask for the outlook without it. This leaves out the run for
2024, so the years are 2023 and 2025:

    doubtful=$(curl -s -H "$auth" $api/runs | grep -o '"id":"[^"]*"' | sed -n 2p | cut -d'"' -f4)
    curl -H "$auth" "$api/outlook?first_month=2026-02&last_month=2026-04&min_years=2&leave_out=$doubtful"

`leave_out` has up to 100 run ids, separated by commas, in any order. Repeats count toward the 100,
and an empty value names no run. It changes no run and no other outlook. Each run that it names is
excluded as `left_out`, and the rest is worked out as if they weren't stored:
- A forecast's place goes to the next newest usable one.
- A hindcast's place goes to the next nearest. If it was that year's only one, every model loses the
  year, or else its forecast is excluded. So leaving out one hindcast can cost a whole model its
  place.

A piece that isn't a run's id gets 400 `unknown_run`, and so does an empty one or a withdrawn run's
id. More than 100 pieces get 400 `bad_request`. Both have `field` as `leave_out`. `POST /issued`
takes it too, and the saved exclusions show what was left out.

### Issuing an outlook, and correcting a run
This puts the first example's outlook on record, and finds the id of its forecast:

    first_id() { grep -o '"id":"[^"]*"' | head -1 | cut -d'"' -f4; }
    issued=$(curl -s -H "$auth" -X POST "$api/issued?name=FMA-2026&$season" | first_id)
    run=$(curl -s -H "$auth" "$api/outlook?$season" | first_id)

Suppose that file turns out to be wrong. Delete the run, and upload it again:

    curl -H "$auth" -X DELETE $api/runs/$run
    echo "corrected rain" | curl -H "$auth" -X POST -T - \
      "$api/runs?model=CFS&version=v2&start=2026-01-06&first_month=2026-01&last_month=2026-09"

    curl -H "$auth" $api/issued/$issued  # the same outlook, with the old run in `withdrawn`
    curl -H "$auth" $api/runs/$run       # `issued_in` has the issued outlooks that it reached
    curl -H "$auth" $api/runs/$run/file  # still "rain in 2026"
    curl -H "$auth" -X POST "$api/issued?name=FMA-2026b&$season"  # uses the corrected run

An issued outlook **uses** the runs in its `downloads`, and deleting one of those **withdraws** it.
It leaves `GET /runs` and new outlooks, and its labels are free for a correction, but its links keep
working. It still counts toward the limits on runs and space, its model can't be deleted, and
deleting it again gets 409 `in_use`. It goes for good when an admin deletes the last issued outlook
that uses it. A run that issued outlooks only list as excluded isn't in use, and is simply deleted.

A correction counts as a later upload. So if two forecasts start on the same day, correcting one can
change which version or model is selected. To choose the other, name the correction in `leave_out`.

Issuing has the refusals of `GET /outlook`, and these, which are 409s:

| Error | When |
|-|-|
| `duplicate_name` | A kept issued outlook has exactly that name |
| `empty_outlook` | No forecast is selected |
| `too_large` | It has over 50,000 pairs of a forecast and a hindcast |
| `too_many_issued` | 1,000 are kept already |

## Routes
Each role may also do what those before it may: `analyst`, `contributor`, `admin`. An error is
`{"error": code, "message": text}`.

| Route | Who | What |
|-|-|-|
| `GET /outlook?first_month&last_month` | analyst | The season's files. It also takes `min_years` (10), `from_year`, `to_year` and `leave_out` |
| `POST /issued?name&first_month&last_month` | analyst | Issues the outlook for the query of `GET /outlook`, and gives a summary |
| `GET /issued` | analyst | Every summary, the latest first |
| `GET /issued/:id` | analyst | A summary, with its `outlook` and the ids of its `withdrawn` downloads |
| `DELETE /issued/:id` | admin | Deletes it, and the withdrawn runs that no other uses |
| `POST /runs?model&version&start&first_month&last_month` | contributor | Stores the body as a run's file |
| `GET /runs` | analyst | A page of runs. It takes `model`, `limit` (100), and the last page's `next` as `from` |
| `GET /runs/:id`, `GET /runs/:id/file` | analyst | A run's labels, size, SHA-256, `withdrawn` and `issued_in`, or its file |
| `DELETE /runs/:id` | its contributor, or an admin | Deletes a run, or withdraws one that's in use |
| `GET /models` | analyst | Lists them |
| `GET /members` | analyst | The `members`, and the `id` and `name` of each who was `removed`. Look up a `contributor` or an `issued_by` here |
| `PUT /models/:name` | admin | Registers or changes a model: `{"run_limit"}` |
| `DELETE /models/:name` | admin | Deletes a model that has no runs |
| `POST /members`, `DELETE /members/:id` | admin | Adds a member, `{"name", "password", "role"}`, or removes one, which frees their name |
| `POST /login` | anyone | `{"name", "password"}` gets a bearer `token` |
| `POST /logout`, `PUT /me/password` | analyst | The second takes `{"old_password", "new_password"}` |
| `GET /healthz` | anyone | Whether the server is ready |

`GET /outlook`, and `GET` and `POST` on `/runs` and `/issued`, refuse a parameter that they don't
take, such as `min_year`, with 400 `unknown_name` and the name in `field`. Their settings go in the
query. Apart from the upload, they refuse any body, even `{}`, with 400 `unexpected_body`.
`content-length: 0` isn't a body. `GET /issued/:id` takes no settings, and ignores a query and a
body.

On `GET /runs`, `next` is null on the last page. A `from` has to be empty, for the first page, or a
`next` of that list with the same `model` or lack of one. Anything else gets 400 `bad_request`, with
`field` as `from`. A `next` keeps working with another `limit`, after a restart, and after runs are
deleted. A `model` with no value gets 400 `bad_request` too, with `field` as `model`.

A write that repeats an `idempotency-key` header is done once, and the repeat gets the first reply.
That holds even if the run or the issued outlook has since been deleted, and the repeat then stores
nothing. So use a new key to upload or issue it again.

## Limits
**Models and runs**
- The service holds up to 100 models and 100,000 runs. A model's `run_limit` is at most 100.
- A file may have 16 GiB, and one member's files may have 1 TiB in all.
- A stored file that's missing isn't noticed until it's downloaded, which gets 503. An outlook that
  uses it can still be issued.

**Outlooks**
- With the most models and runs, an outlook takes about 1 to 20 seconds and a few hundred MB of
  memory.
- Two are worked out at a time, and one that has waited a minute for its turn gets 429 `busy`.
- `leave_out` takes up to 100 ids.

**Issued outlooks**
- Up to 1,000 are kept, each with up to 50,000 pairs of a forecast and a hindcast.
- They're kept on disk, so 1,000 of 1 MB fit a server with 512 MB of memory.
- Deleting one with 60,000 withdrawn runs holds up other writes for about 5 seconds, and their
  contributor's uploads for about 10 more.

**Members**
- A member has up to 20 tokens that work. A 21st login ends the token that has gone longest without
  a new request. That also ends any upload that's still using it, so log in once for a batch of
  files.
- A removed member's download may run on for some seconds.

**Disk space and upgrades**
- The store holds up to 350 MB of the disk in reserve, on top of its data.
- Data from an earlier release opens as it is, but going back to that release can take a backup.
- The `removed` list of `GET /members` lacks those who were removed before there was such a list.

## Backing up and restoring
A whole backup is all of `DATA` from one moment: the records, and the runs' files in `DATA/blobs`. A
copy of a running server's folder may not fit together, so stop the server first, with Ctrl-C or
SIGTERM, and wait for it to exit. Then run this, and start it again:

    (umask 077 && tar -chf backup.tar -C "${DATA:-data}" .)

`-h` includes any subfolder that's linked to another disk. Keep the backup on another machine, and
keep it private, since it has the files and the members' password hashes.

To restore it, stop the server, and unpack all of it into a new folder, never over the old one:

    mkdir -m 700 restored && tar -xf backup.tar -C restored
    DATA=restored DATA_THERE=1 tmp/main

With `DATA_THERE=1`, the server won't start on a folder that has no records. It does start without
the runs' files, so download some and compare their `sha256`. Everything since the backup is undone,
so members who were removed since, old passwords and ended tokens work again. Repeat those changes
before you let the team in.

## What's proved, and what's tested
What's proved holds for every input, and `stet prove` checks that. What's only tested has been tried
on some inputs, by `stet test`. In short, it's proved that an outlook pairs its runs correctly,
keeps to each model's limit and gives true reasons. It's also proved that only the right members
change models, runs and issued outlooks. Which years are chosen, sign-in, a download's bytes and
surviving a crash are only tested.

### Proved of every outlook
These hold for any stored runs and any season. A run that's withdrawn or in `leave_out` doesn't
count as a forecast or a hindcast here.
- A forecast is only paired with hindcasts of its own model, version and starting month. Of several
  for one year, it gets the nearest, as in step 2.
- Every selected run covers the whole season, in its own year.
- Every forecast has one hindcast for each of the same past years. Those are all different, lie
  from `from_year` through `to_year`, and number at least `min_years`. Each one's season has ended.
- No model contributes more forecasts than its limit, or the same one twice.
- A forecast that has hindcasts for all the outlook's years is passed over only if newer ones fill
  the limit. Of two that start on one day, the one with the greater id is the newer.
- An outlook is empty only if no model with a limit above 0 has a forecast with hindcasts for
  `min_years` of the wanted years whose season has ended.
- The reply's pairs are the selected ones. `downloads` has exactly their files, once each, with
  the stored labels, size and SHA-256, and the run's own path.
- Each of a model's runs that isn't withdrawn is either selected or excluded, and never both. A
  withdrawn run is neither.
- Each reason is true, and `missing_years` has just those of the outlook's years that the forecast
  lacks. No model lists an exclusion twice.
- A run in `leave_out` is never in `downloads`. It's excluded as `left_out`, and no other run is.

Which years are chosen is only tested, and that decides which models get in. Reading the query,
including `leave_out`, is only tested too. The proofs about an empty outlook and the reasons rely on
the next list's rule for a new run's dates.

### Proved of every change to the stored data
These are proved of every route, and are also checked on each change.
- Only an admin changes a model. A run is added by a contributor or an admin in their own name, is
  deleted or withdrawn only by its contributor or an admin, and is never otherwise edited or
  restored.
- A new run has a file that isn't empty, and starts in 1900 or later. Its months are in order, and
  begin no earlier than the month of its start.
- A new run's model is registered.
- An outlook is issued in a member's own name, and is saved and deleted together with its summary.
  Neither is ever edited, and only an admin deletes them.
- When an outlook is issued, each run that it uses is stored, and none is withdrawn.
- A model isn't deleted if any of its runs are found.
- A run is withdrawn only if an issued outlook is found to use it. One that isn't withdrawn is
  removed only if none is found.
- Only an admin adds to the names of removed members, and none is ever edited or deleted.
- No change goes past 100 models, 100,000 runs or 1,000 issued outlooks.

Finding a model's runs, and the issued outlooks that use a run, is only tested. Each issued outlook
is saved with a list of the runs that it uses. It's proved that the list is made from exactly its
`downloads`, but only tested that this is the list that's saved. That removing a member saves their
name is only tested too.

The proofs trust the library that stores the data, and that sign-in gives each caller the right
role. They say nothing of a request that panics or runs out of time or memory.

### Only checked on each change
- No two runs that aren't withdrawn share a model, a version and a start date, and no two issued
  outlooks share a name.
- A withdrawn run goes with the last issued outlook that's found to use it, and no sooner.

### Only tested
Most tests run the real server on a simulated network, disk and clock. They show that it accepts
valid requests, and they cover these subjects:
- **Choosing the years.** The choice is compared with a plain version of the rules, on generated
  runs that start from October to February. That covers who gives way when the newest forecasts
  share too few years, and that the years are the same whether a run is left out or was never
  stored.
- **Outlooks.** The tests check the JSON, today's date, an exclusion's message, requests that race,
  and the 429 after a minute's wait. For `leave_out`, they check its refusals, repeats and races,
  and that it changes no run and no other outlook.
- **Issuing.** What's read back is the reply of `GET /outlook`. The tests also check the refusals,
  repeats, `withdrawn` and `issued_in`, and a withdrawn run's bytes and its count toward space. They
  issue, withdraw and delete through races, crashes, power failures and disk faults.
- **Uploads and downloads.** A download or a range has exactly the uploaded bytes, and a start in
  the future is refused. A later upload gets a greater id, also after a restart or when the clock
  goes back. Uploads are tried through races, crashes, power failures and disk faults.
- **Queries and pages.** The query is read correctly, and an unknown name, an empty value, a body or
  a wrong `from` is refused. A real `next` gives just the later runs, whichever are deleted.
- **Members.** The tests check signing in and out, who may read, who may manage members, and which
  token a 21st login ends. `GET /members` names everyone who was a member, through races, crashes
  and disk faults.

Two scripts run the built server. test/run.stet kills it, and resumes a download. slow/limits.py,
which is run by hand, tries the limits:
- **Runs.** It downloads the largest file, whole and resumed, and pages through 100,000 runs.
- **Outlooks.** It asks for the largest and the slowest, one with 100 runs left out of 100,000, four
  at once in 512 MB, and so many at once that some get 429.
- **Issuing.** It issues 1,000 outlooks in 512 MB, and sees one more refused. It also issues the
  largest ones, and issues during steady deletions.

Nothing checks that a file's contents match its labels. The commands on this page were only tried by
hand.
