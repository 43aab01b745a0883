# Notes

## Rules that must always hold
1. A forecast is never paired with hindcasts from another model, version or starting month.
2. Every selected run covers the whole season: a forecast in the outlook's year, and a hindcast in
   its own.
3. All models use the same set of historical years, and no forecast comes without hindcasts. The
   years are all different, lie in the range that was asked for, and number at least `min_years`.
   Each one's season has ended.
4. No model contributes more forecasts than its limit, or the same one twice. A usable forecast is
   never passed over for an older one, and an outlook is empty only if no forecast is usable.
5. Every run that isn't withdrawn is either in the outlook or excluded with a true reason.
6. A download is exactly the file that was uploaded under those labels, even if it's resumed. An
   upload that was acknowledged is kept until its contributor or an admin deletes it.
7. Only the team sees anything, only contributors and admins upload, and only admins set limits or
   delete an issued outlook.
8. On `GET /outlook`, `GET /runs`, `POST /runs`, `GET /issued` and `POST /issued`, every query
   parameter is either understood or refused, and so is a body.
9. Until an admin deletes it, an issued outlook's `outlook` never changes, and each of its downloads
   gives the bytes that were uploaded, whatever else happens, including races and crashes.
10. A withdrawn run is never in a new outlook, and is kept only while an issued outlook uses it.
11. A run that `leave_out` names isn't usable in that outlook, as a forecast or as a hindcast, so
    it's never among the downloads. That changes no run, and nobody else's outlook.
12. `GET /members` names the member behind every run and issued outlook, unless they were removed by
    a release that didn't keep names.

## Other rules
These are the ones that neither SPEC.md nor README.md gives.

### Requests
- The routes of rule 8 refuse an unknown name with or without a value, after any 401 or 403. Names
  are compared exactly, including case, after percent-decoding. An empty piece, as after a trailing
  `&`, isn't a name, but `=3` is refused.
- `unexpected_body` comes before any refusal of the query, and before a repeat's first reply. Only
  401, and 413 for a body over 64 KiB, come sooner. A chunked body counts even if it's empty.
- A `from` is recognized by a checksum, which isn't secret and doesn't depend on the stored data. So
  a `next` from another copy of the service is taken as the same place in this one's list, and one
  that's forged on purpose isn't refused.
- A model's name, a version and an issued outlook's name each have 1 to 64 ASCII letters, digits,
  dots, hyphens or underscores, and begin with a letter or a digit. They're compared exactly,
  including case.

### Runs
- An upload is refused if its model isn't registered, its file is empty, it starts before 1900 or on
  a date that no time zone has reached, or its months begin before the month of its start. A refused
  upload stores nothing.
- A model, a version and a start date name one run that isn't withdrawn, and a second upload gets
  409. So ensemble members that start on one day go in one file.
- The id of a run or an issued outlook is never reused, so a corrected run has a new one.

### Outlooks
- A season has 1 to 12 months. One that crosses New Year belongs to the year in which it begins.
- `GET /outlook` saves nothing. It's worked out from the runs and limits of that moment, even for a
  season in the past. With no usable forecast, it's a 200 with no downloads, and still gives its
  reasons.
- Each forecast is judged alone, so a model may contribute forecasts of two versions. If they start
  on the same day, the later upload counts as the newer, whatever its version.
- A run that's over a year long may be both a forecast and another forecast's hindcast. If it's
  selected as either, it isn't listed as excluded.
- A model with a limit of 0 contributes nothing, and its hindcasts have no effect on the years.
- A `leave_out` that has too many pieces, is given twice, or can't be percent-decoded as UTF-8 gets
  400 `bad_request`, whatever ids it has. Its ids are only looked up when the outlook is worked out,
  so `unknown_run` comes after the wait for a turn, and before any 409. A repeat under an
  idempotency key still gets its first reply after a run that it left out is deleted.

### Issued outlooks
- An issued outlook is the outlook of one moment during its request. An upload or a new limit may
  come between that moment and `issued_at`, which is when it was saved.
- If one of its runs is deleted or withdrawn before it's saved, it's worked out once more, and
  deletions of runs wait for that. A deletion or a second try that has waited a minute gets 429
  `busy`.

### Members
- An admin may remove anyone but themselves, and the member's runs and issued outlooks stay. To
  change a role or replace a forgotten password, remove the member and add them again, after which
  only an admin can delete their earlier runs.
- A removed member's name is kept for good, even if nothing of theirs is stored. Several removed
  members may have one name, and no id is in both `members` and `removed`.
