# Variable Radius Cruise Aggregator

An HTTP service for a timber cruise. Field tablets upload the tallies of their prism plots, as many
times as they like. The office downloads a stand table: trees and basal area per acre by species and
two-inch diameter class, with standard errors across plots. It can combine several stands into a
timber sale, and close the sale to fix the figures that bidders get. Where crews write one species in
several ways, it can list those codes as aliases, and the tables count them together.

## Running it

    stet build
    OFFICE_NAME=office OFFICE_PASSWORD='tall timber sale' tmp/main

Those two settings make the office's account at the first start. It listens on 127.0.0.1:8080 and
saves its data in data/, unless you set HOST, PORT or DATA. Keys and passwords travel in the
requests, so put it behind a TLS proxy before tablets use it, and then set STET_BEHIND_PROXY=https.
Without that, everyone counts as one client, and a stranger's wrong passwords can keep the office
from logging in.

Log in, give a tablet its key, upload two plots and download the table:

    URL=http://127.0.0.1:8080
    field() { python3 -c "import json, sys; print(json.load(sys.stdin)['$1'])"; }
    TOKEN=$(curl -s $URL/login --json '{"name": "office", "password": "tall timber sale"}' | field token)
    KEY=$(curl -s -X POST $URL/devices/tablet-1/key -H "Authorization: Bearer $TOKEN" | field key)

    curl -s $URL/uploads -H "Authorization: Bearer $KEY" --json '{
      "sequence": 1, "stand": "north-40", "plot": 1, "basal_area_factor": 20,
      "trees": [{"species": "DF", "diameter": 12.4}, {"species": "DF", "diameter": 13.0}]}'
    curl -s $URL/uploads -H "Authorization: Bearer $KEY" --json '{
      "sequence": 2, "stand": "north-40", "plot": 2, "basal_area_factor": 20,
      "trees": [{"species": "DF", "diameter": 11.0}]}'

    curl -s $URL/stands/north-40/table.csv -H "Authorization: Bearer $TOKEN"

| Species | Diameter class (in) | Plots in stand | Trees counted | Trees per acre | Trees per acre SE | Basal area (sq ft per acre) | Basal area SE |
|-|-|-|-|-|-|-|-|
| DF | 12 | 2 | 2 | 27.077 | 3.228 | 20.000 | 0.000 |
| DF | 14 | 2 | 1 | 10.849 | 10.849 | 10.000 | 10.000 |
| DF | All classes | 2 | 3 | 37.926 | 7.621 | 30.000 | 10.000 |
| All species | 12 | 2 | 2 | 27.077 | 3.228 | 20.000 | 0.000 |
| All species | 14 | 2 | 1 | 10.849 | 10.849 | 10.000 | 10.000 |
| All species | All classes | 2 | 3 | 37.926 | 7.621 | 30.000 | 10.000 |

## Backups, and moving the data

**Stop the server before you move, copy or restore its data.** If its folder is moved or replaced
while it runs, an upload can get 201 and yet be missing after a restart, with no warning. If that has
happened, stop the server, keep both folders, start it on one, and have every tablet resend its uploads.

To take a backup, stop the server with Ctrl-C or SIGTERM, and wait until it has exited. Copy the whole
data folder to a new one, and then start the server again. Tablets can resend what it missed.

    cp -a data/. backup-2027-01-07 && sync

Keep the copy on another machine too, and as private as the data. To restore it, or to move the data,
stop the server and start it on a copy. DATA_THERE=1 has it refuse a wrong path, where it would
otherwise start with no data.

    cp -a backup-2027-01-07/. restored && sync
    DATA=restored DATA_THERE=1 tmp/main

A restore undoes everything since the backup. Revoked keys and an old password work again, newer keys
don't, withdrawn tallies count again, and sales that were closed since are no longer closed. So the
office has to make its changes again, and the tablets have to resend their later uploads. A tally
that was withdrawn may come back among those, and then has to be withdrawn again.

## Whether uploads can be saved

`GET /healthz` only shows that the server is answering. **It doesn't show whether uploads can be
saved,** and gives 200 even while every one is refused. A resend's 200 and `GET /uploads/progress` don't
show it either, since they save nothing. These do:

- **The reply to a new upload.** 201 means that it's saved, and 503 or 507 that the tablet has to send
  it again later. To check by hand, upload a new plot to a stand that's kept for that, and withdraw it.
- **The server's log,** on standard error. Watch it for 503 or 507 on `POST /uploads`. Lines such as
  `store: a write failed` mean trouble with the disk or the data folder.

## Routes

| For a tablet | |
|-|-|
| `POST /uploads` | One plot's tally. 201 if it's saved now, and 200 if it was saved before. A 409 has the `error` `sequence_reused`, `plot_taken`, `stand_full` or `device_full`, and saves nothing |
| `GET /uploads/progress` | The device's name and highest saved sequence number. A tablet that was reset has to carry on above it |

| For the office | |
|-|-|
| `POST /login`, `POST /logout` | Begin and end a session |
| `PUT /password` | Takes `password` and `new_password` |
| `GET /devices` | The devices, and whether each has a key |
| `POST /devices/:device/key` | Makes the device's key, and shows it this once. Send `password` too if you logged in over ten minutes ago |
| `DELETE /devices/:device/key` | Revokes it |
| `GET /stands` | The stands, and how many plots each has |
| `GET /stands/:stand/plots` | The tallies, each with its device and sequence number |
| `DELETE /devices/:device/uploads/:sequence` | Withdraws a wrong tally, so that its plot can be uploaded again under a new sequence number |
| `GET /stands/:stand/table` | The stand table as JSON. A null species or class marks a total, and a single plot's standard errors are null |
| `GET /stands/:stand/table.csv` | The same as a sheet, where those standard errors are blank |
| `PUT /sales/:sale` | Takes `{"stands": [{"stand": "north-40", "acres": 30}]}`, and makes the sale (201) or replaces it (200) |
| `GET /sales`, `GET /sales/:sale` | Each sale's `stands`, `closed_at` and `out_of_date` |
| `DELETE /sales/:sale` | Removes the sale, and no tally |
| `GET /sales/:sale/table` | A stand table over the sale's stands, weighed by their acres. Each row adds totals for the whole sale, and sampling errors as percents at 95%. A 409 has the `error` `stand_not_cruised` or `sale_too_large` |
| `GET /sales/:sale/table.csv` | The same as a sheet |
| `POST /sales/:sale/close` | Fixes the table and the sheet for good, with the aliases of that moment. A PUT or a DELETE then gets 409 `sale_closed`, so an amended report is a new sale. The sale is `out_of_date` while other uploads count in its stands than did at closing |
| `PUT /species/aliases` | Takes `{"aliases": [{"code": "PSME", "species": "DF"}]}`, and replaces the whole list of which codes stand for which species. Stands and open sales follow it, for old uploads and new. An empty list clears it. A code or a species has 1 to 60 characters, both as it's sent and as it's shown in capitals, where `ß` is `SS`. A 400's `field` says what to put right, as in `aliases[2].code`, counting from 0 |
| `GET /species/aliases` | That list, in one piece and in the same form, to edit and put again |

Any other list has `items` and `next`. Pass `next` as `?from=` for the next page, and `?limit=` for up to 200
items. A page of large items may have fewer. `GET /healthz` is open to anyone. NOTES.md has the limits
and the smaller rules.

## Limits to plan for

- **Tablets are trusted with a stand.** One with a live key can fill any stand in about 200 uploads.
  That shuts the other tablets out until the office withdraws those, one at a time. The room that it
  found also tells it how many trees the others counted, and so, with the factor and the plots that
  are taken, the stand's basal area. Revoke a lost tablet's key at once.
- **An office account can't be removed.** If its password is lost or stolen, a new OFFICE_NAME lets
  the office back in, but the old account and its sessions keep working.
- **Tallies stay in memory for good,** even withdrawn ones. Within its quotas, one tablet that sends
  the longest species can store about 700 MB. A closed sale stays in memory too, as a list of its
  uploads and a copy of the aliases.
- **Full memory stops uploads and reports.** Once three quarters of the server's memory (STET_MEMORY,
  or the machine's) is in use, every tablet's new uploads get 507. Near that point, large ones may get
  503 first. Large tables and sheets get 503 too, even a closed sale's, and even after a restart. With
  256 MB, about 1,200 uploads of 500 trees with the longest species were enough for that, and the sheet
  of a closed sale of 10,000 plots got 503. One tablet can send that many.
  - A tablet that gets 503 or 507 should keep the upload, and send it again later with the same
    sequence number, until it gets 201 or 200. It should wait at least as long as any `retry-after` says.
  - The office should restart the server with more memory, as in `STET_MEMORY=1G`, on a machine that
    has it. Withdrawing tallies frees none. Nothing that was saved is lost, and a closed sale's sheet is
    then as it was. If a faulty tablet filled it, revoke its key, which works while memory is full.

## What's proved, and what isn't

The proofs hold for every input, in calls that return. They take the store, and the other libraries,
at their word. Those about tables and replies stop short of the routes: that a route reads its request
rightly, and sends what the proved code made, is only tested.

Proved of the figures:
- Every diameter falls into exactly one two-inch class, and one on a boundary goes to the upper.
- The trees per acre that one counted tree stands for, times its basal area, is the factor, to one
  part in a trillion. Over a plot, that adds up to the factor times the count, to ten parts in a
  trillion.
- On a plot, a row's trees per acre are the sum of its trees', and its basal area per acre is exactly
  the factor times their count.
- A table has one row for each species and class that has a tree, and one for each of their totals.
  Each counts just its own trees. Only the stand's total, which is always there, can have none.
- A row's means and standard errors are over all of the stand's plots, with a zero for each plot that
  lacks its trees. For basal area, they're the exact values, rounded to the nearest thousandth. For
  trees per acre, they're the usual formulas as worked out in floating point, and then rounded by the
  library. How near those come to the exact values is only tested.
- A table of one plot has no standard errors, and a table of more has them all.
- A stand's table is made of just that stand's uploads that aren't withdrawn, each once. It's refused
  only if there are none. Which spellings it takes for one species is only tested.
- The table's JSON reads back as the table. The sheet's writer is given a line for each row, whose
  cells read back as the same figures, and are blank where a standard error is missing.

Proved of uploads:
- Receiving an upload whose device and sequence number are already saved changes nothing, and if it
  has the same tally, it's reported as resent, even once it's withdrawn or with a blank species. An
  upload is only reported as saved or resent if it's in the data, and one that's refused leaves no
  trace.
- A new upload is saved, and not as withdrawn, just when it has no blank species, its plot is free, and
  its stand and its device are within their quotas. Which species are blank is only tested, and so are
  the store's totals of trees, which two of those quotas use.
- No route removes or alters a saved upload, except to mark it as withdrawn, and none undoes that.
- No route saves an upload unless its caller's key is among that device's live keys, or withdraws
  one unless its caller has the office's role. Identifying the caller is only tested.
- Every route asks for the office's role, except the tablets' two, `/login`, `/logout`, `/password`
  and `/healthz`. That the server is started with just those routes and that role is only tested.
- The reply to an upload gives away nothing that's stored, beyond the outcome: saved, resent, or
  which of the five refusals. Nothing is proved of how long a reply takes.
- A tablet's highest sequence number is the highest of its own.

Proved of sales:
- No route changes, reopens or removes a closed sale. Its table, and so its sheet, is the same
  whatever is uploaded or withdrawn later, and whatever becomes of the aliases. That's about one
  release: NOTES.md says what a later one has to keep.
- Closing saves each stand's acres, its uploads that aren't withdrawn, each once, and the aliases of
  that moment. Closing again, or being refused, changes nothing.
- An open sale is never out of date. A closed one is if its stands' uploads differ from those at
  closing. That it isn't otherwise is only tested.
- The reply to an upload is the same whatever sales there are.

A sale's table is proved only step by step. Its figures per acre, totals and error percents are only
tested, and so is that the steps are joined up: that an open sale uses today's uploads and aliases, a
closed one uses those that it saved, and each row reaches the JSON as it was worked out. The steps:
- The size check refuses a sale just when a stand has no plots, or there are too many plots or trees
  in all. Counting those, and which refusal is given, are only tested.
- The uploads that are gathered are those of the sale's stands that aren't withdrawn, each once.
- There's one row for each species and class that has a tree, and one for each of their totals. Each
  counts just its own trees.
- If a stand has a single plot, no row has a standard error or an error percent. Otherwise every row
  has its standard errors.
- The sheet's writer is given a line for each row, whose cells read back as the same figures.

Proved of aliases:
- Before a table is worked out, each tree that's under a listed code is given that code's species.
  Other trees keep theirs, and no diameter or factor changes. That the list is the one the office
  sent, and that a code matches however it's typed, as ` psme` matches `PSME`, are only tested.
- A stand's rows for all species are the same under any two lists. For a sale, that's only tested.

Checked at run time: the ranges of what's uploaded, that a list of aliases has no code twice or as a
species, and, on every change, that no plot has two tallies that count. The proved rules about what a
route may save are checked on every change too.

Only tested:
- That trees per acre are within rounding of a plain model's and of some that were worked out
  separately, and the order of the rows.
- The routes, and ignoring the case of names. Drawn runs of uploads, resends, withdrawals, new keys
  and power failures are compared with a model through the routes, including the lists of stands and
  plots.
- That a resend of what an earlier release saved is read as the same tally, and so gets 200. The tests'
  old data comes from a copy of the first release's rules for species, and not from its build.
- That species which differ only in case, spacing or unseen characters share their rows, and that
  others don't.
- The JSON's names and nulls, and the sheet's headings and quoting.
- That a tablet gets the same replies from the whole server, whatever another has sent or had
  withdrawn, unless it tries a plot that's taken or a stand that's full. By filling a stand, a tablet
  can learn how many trees the others counted there (see the limits above).
- That an acknowledged tally, withdrawal or revocation outlasts crashes, power loss and a bad disk,
  and that uploads which race or are cut off count once.
- That a copy of a stopped server's data has its tables and keys, and that `/healthz` gives 200 while
  the disk is full.
- That logins and keys let in the right callers, and that a revoked key stops working.
- A sale's figures, against a plain model in drawn runs through the routes, and against exact
  fractions for the basal area of a sale of 100 stands. That includes that stands are weighed by acres
  alone, that a sale of one stand has that stand's figures, and that ties round up. Student's t is
  compared with separately worked values for every size of sale.
- That a closing outlasts crashes, power loss and a bad disk, and takes one moment's stands and
  uploads when requests race. That a tablet gets the same replies from the whole server with and
  without sales, as long as memory and the disk have room.
- That the list of aliases is saved and shown as it was sent, spelled as a table spells species, and
  outlasts races and failures. Drawn lists are compared with the model, and with a crew that wrote the
  species itself. That a tablet gets the same replies with and without aliases.
- That an alias is accepted just when it fits both as it's sent and as it's shown, and can then be sent
  back unchanged. That a longer one from an earlier release still shows and counts. That a refusal
  names the first entry that clashes.
- That a closed sale is the same in a later release, by one sale whose bytes are pinned in a test.
- Stands, sales and aliases that are at their limits, on the built server (test/largest.py). A
  device's quotas are tried only with small limits.
