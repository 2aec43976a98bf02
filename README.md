# Variable Radius Cruise Aggregator

This is an HTTP service for a timber cruise, which estimates a forest's timber from sample plots. At
each plot, a cruiser counts the trees that look wider than a prism or an angle gauge. Field tablets
upload those tallies, and may resend them as often as they like. The office downloads a stand table,
which gives trees and basal area per acre by species and two-inch diameter class, with standard errors
across plots.

The office can also combine several stands into a timber sale, and close the sale to fix the figures
that bidders get. Where crews write one species in several ways, it can list those codes as aliases,
and the tables count them together.

## Running it

Build the server and start it:

    stet build
    OFFICE_NAME=office OFFICE_PASSWORD='tall timber sale' tmp/main

Those two settings make the office's account at the first start. It listens on 127.0.0.1:8080 and
saves its data in data/, unless you set HOST, PORT or DATA. Keys and passwords travel in the
requests, so put it behind a TLS proxy before tablets use it, and then set STET_BEHIND_PROXY=https.
Without that, everyone counts as one client, and a stranger's wrong passwords can keep the office
from logging in.

## From plots to a closed sale

Run these commands in a second terminal, against a server with no data yet. They need curl and Python.
First, log in as the office and give a tablet its key:

```sh
URL=http://127.0.0.1:8080
field() { python3 -c "import json, sys; print(json.load(sys.stdin)['$1'])"; }
TOKEN=$(curl -s $URL/login --json '{"name": "office", "password": "tall timber sale"}' | field token)
office() { curl -s -H "Authorization: Bearer $TOKEN" "$@"; }
KEY=$(office -X POST $URL/devices/tablet-1/key | field key)
upload() { curl -s -H "Authorization: Bearer $KEY" $URL/uploads --json "$1"; echo; }
```

The tablet uploads two plots in each of two stands, and gets a receipt for each. In the second stand,
the crew wrote Douglas-fir as PSME and not as DF.

```sh
upload '{"sequence": 1, "stand": "north-40", "plot": 1, "basal_area_factor": 20,
  "trees": [{"species": "DF", "diameter": 12.4}, {"species": "DF", "diameter": 13.0}]}'
upload '{"sequence": 2, "stand": "north-40", "plot": 2, "basal_area_factor": 20,
  "trees": [{"species": "DF", "diameter": 11.0}]}'
upload '{"sequence": 3, "stand": "creek", "plot": 1, "basal_area_factor": 40,
  "trees": [{"species": "PSME", "diameter": 14.2}]}'
upload '{"sequence": 4, "stand": "creek", "plot": 2, "basal_area_factor": 40,
  "trees": [{"species": "PSME", "diameter": 12.0}, {"species": "PSME", "diameter": 13.5}]}'
```
```text
{"device":"tablet-1","sequence":1}
{"device":"tablet-1","sequence":2}
{"device":"tablet-1","sequence":3}
{"device":"tablet-1","sequence":4}
```

The office downloads a stand's table as a sheet. SE stands for standard error.

```sh
office $URL/stands/north-40/table.csv
```
```text
Species,Diameter class (in),Plots in stand,Trees counted,Trees per acre,Trees per acre SE,Basal area (sq ft per acre),Basal area SE
DF,12,2,2,27.077,3.228,20.000,0.000
DF,14,2,1,10.849,10.849,10.000,10.000
DF,All classes,2,3,37.926,7.621,30.000,10.000
All species,12,2,2,27.077,3.228,20.000,0.000
All species,14,2,1,10.849,10.849,10.000,10.000
All species,All classes,2,3,37.926,7.621,30.000,10.000
```

To count the two codes as one species, it lists PSME as an alias of DF:

```sh
office -X PUT $URL/species/aliases --json '{"aliases": [{"code": "PSME", "species": "DF"}]}'; echo
```
```text
{"aliases":[{"code":"PSME","species":"DF"}]}
```

Then it makes a sale of both stands, with their acres, and closes it:

```sh
office -X PUT $URL/sales/ridge --json '{
  "stands": [{"stand": "north-40", "acres": 30}, {"stand": "creek", "acres": 10}]}'; echo
office -X POST $URL/sales/ridge/close -o /dev/null -w '%{http_code}\n'
```
```text
{"sale":"ridge","stands":[{"stand":"creek","acres":10.00},{"stand":"north-40","acres":30.00}],"closed_at":null,"out_of_date":false}
200
```

The closed sale's sheet counts all six trees as DF. It stays the same from now on, whatever happens to
the uploads or the aliases.

```sh
office $URL/sales/ridge/table.csv
```
```text
Species,Diameter class (in),Plots in sale,Trees counted,Trees per acre,Trees per acre SE,Basal area (sq ft per acre),Basal area SE,Sale acres,Total trees,Total basal area (sq ft),Trees error (% at 95%),Basal area error (% at 95%)
DF,12,4,3,26.674,6.811,20.000,5.000,40.00,1067,800.000,109.876,107.575
DF,14,4,3,17.713,8.151,17.500,7.500,40.00,709,700.000,198.011,184.414
DF,All classes,4,6,44.387,8.921,37.500,9.014,40.00,1775,1500.000,86.484,103.431
All species,12,4,3,26.674,6.811,20.000,5.000,40.00,1067,800.000,109.876,107.575
All species,14,4,3,17.713,8.151,17.500,7.500,40.00,709,700.000,198.011,184.414
All species,All classes,4,6,44.387,8.921,37.500,9.014,40.00,1775,1500.000,86.484,103.431
```

## Backups, and moving the data

**Stop the server before you move, copy or restore its data.** If its folder is moved or replaced
while it runs, an upload can get 201 and yet be missing after a restart, with no warning. If that has
happened, stop the server, keep both folders, start it on one, and have every tablet resend its uploads.

To take a backup, stop the server with Ctrl-C or SIGTERM, and wait until it has exited. Copy the whole
data folder to a new one, and then start the server again. Tablets can resend what it missed.

    cp -a data/. backup-2027-01-07 && sync

Keep the copy on another machine too, and as private as the data. To restore it, or to move the data,
stop the server and start it on a copy. DATA_THERE=1 has it refuse a wrong path, where it would
otherwise start with no data.

    cp -a backup-2027-01-07/. restored && sync
    DATA=restored DATA_THERE=1 tmp/main

A restore undoes everything since the backup. Revoked keys and an old password work again, newer keys
don't, withdrawn tallies count again, and sales that were closed since are no longer closed. So the
office has to make its changes again, and the tablets have to resend their later uploads. A tally
that was withdrawn may come back among those, and then has to be withdrawn again.

## Whether uploads can be saved

`GET /healthz` only shows that the server is answering. **It doesn't show whether uploads can be
saved,** and gives 200 even while every one is refused. A resend's 200 and `GET /uploads/progress` don't
show it either, since they save nothing. These do:

- **The reply to a new upload.** 201 means that it's saved, and 503 or 507 that the tablet has to send
  it again later. To check by hand, upload a new plot to a stand that's kept for that, and withdraw it.
- **The server's log,** on standard error. Watch it for 503 or 507 on `POST /uploads`. Lines such as
  `store: a write failed` mean trouble with the disk or the data folder.

## Routes

| For a tablet | |
|-|-|
| `POST /uploads` | One plot's tally. 201 if it's saved now, and 200 if it was saved before. A 409 has the `error` `sequence_reused`, `plot_taken`, `stand_full` or `device_full`, and saves nothing |
| `GET /uploads/progress` | The device's name and highest saved sequence number. A tablet that was reset has to carry on above it |

| For the office | |
|-|-|
| `POST /login`, `POST /logout` | Begin and end a session |
| `PUT /password` | Takes `password` and `new_password` |
| `GET /devices` | The devices, and whether each has a key |
| `POST /devices/:device/key` | Makes the device's key, and shows it this once. Send `password` too if you logged in over ten minutes ago |
| `DELETE /devices/:device/key` | Revokes it |
| `GET /stands` | The stands, and how many plots each has |
| `GET /stands/:stand/plots` | The tallies, each with its device and sequence number |
| `DELETE /devices/:device/uploads/:sequence` | Withdraws a wrong tally, so that its plot can be uploaded again under a new sequence number |
| `GET /stands/:stand/table` | The stand table as JSON. A null species or class marks a total, and a single plot's standard errors are null |
| `GET /stands/:stand/table.csv` | The same as a sheet, where those standard errors are blank |
| `PUT /sales/:sale` | Takes `{"stands": [{"stand": "north-40", "acres": 30}]}`, and makes the sale (201) or replaces it (200) |
| `GET /sales`, `GET /sales/:sale` | Each sale's `stands`, `closed_at` and `out_of_date` |
| `DELETE /sales/:sale` | Removes the sale, and no tally |
| `GET /sales/:sale/table` | A stand table over the sale's stands, weighed by their acres. Each row adds totals for the whole sale, and sampling errors as percents at 95%. A 409 has the `error` `stand_not_cruised` or `sale_too_large` |
| `GET /sales/:sale/table.csv` | The same as a sheet |
| `POST /sales/:sale/close` | Fixes the table and the sheet for good, with the aliases of that moment. A PUT or a DELETE then gets 409 `sale_closed`, so an amended report is a new sale. The sale is `out_of_date` while other uploads count in its stands than did at closing |
| `PUT /species/aliases` | Takes `{"aliases": [{"code": "PSME", "species": "DF"}]}`, and replaces the whole list of which codes stand for which species. Stands and open sales follow it, for old uploads and new. An empty list clears it. A code or a species has 1 to 60 characters, both as it's sent and as it's shown in capitals, where `ß` is `SS`. A 400's `field` says what to put right, as in `aliases[2].code`, counting from 0 |
| `GET /species/aliases` | That list, in one piece and in the same form, to edit and put again |

Any other list has `items` and `next`. Pass `next` as `?from=` for the next page, and `?limit=` for up to 200
items. A page of large items may have fewer. `GET /healthz` is open to anyone. NOTES.md has the limits
and the smaller rules.

## Limits to plan for

- **Tablets are trusted with a stand.** One with a live key can fill any stand in about 200 uploads.
  That shuts the other tablets out until the office withdraws those, one at a time. The room that it
  found also tells it how many trees the others counted, and so, with the factor and the plots that
  are taken, the stand's basal area. Revoke a lost tablet's key at once.
- **An office account can't be removed.** If its password is lost or stolen, a new OFFICE_NAME lets
  the office back in, but the old account and its sessions keep working.
- **Tallies stay in memory for good,** even withdrawn ones. Within its quotas, one tablet that sends
  the longest species can store about 700 MB. A closed sale stays in memory too, as a list of its
  uploads and a copy of the aliases.
- **Full memory stops uploads and reports.** Once three quarters of the server's memory (STET_MEMORY,
  or the machine's) is in use, every tablet's new uploads get 507. Near that point, large ones may get
  503 first. Large tables and sheets get 503 too, even a closed sale's, and even after a restart. With
  256 MB, about 1,200 uploads of 500 trees with the longest species were enough for that, and the sheet
  of a closed sale of 10,000 plots got 503. One tablet can send that many.
  - A tablet that gets 503 or 507 should keep the upload, and send it again later with the same
    sequence number, until it gets 201 or 200. It should wait at least as long as any `retry-after` says.
  - The office should restart the server with more memory, as in `STET_MEMORY=1G`, on a machine that
    has it. Withdrawing tallies frees none. Nothing that was saved is lost, and a closed sale's sheet is
    then as it was. If a faulty tablet filled it, revoke its key, which works while memory is full.

## What's proved

`stet prove` proves these for every input, in calls that return. The proofs take the store and the
other libraries at their word. Those about tables and replies cover the functions that make them, and
not the routes that call those.

**Stand tables**
- Every diameter falls into exactly one two-inch class, and one on a boundary goes to the upper.
- On a plot, trees per acre times basal area per tree adds up to the factor times the count, to ten
  parts in a trillion.
- A table is made of just its stand's uploads that aren't withdrawn, each once. It has one row for each
  species and class that has a tree, and one for each total. Each row counts just its own trees.
- Means and standard errors are over all of the plots, with a zero for each that lacks the row's trees.
  For basal area they're exact until they're rounded, and for trees per acre they're the usual formulas
  in floating point. A table of one plot has no standard errors, and a table of more has them all.
- The JSON reads back as the table, and the cells that are written to the sheet have the same figures.

**Uploads and access**
- An upload whose device and sequence number are already saved changes nothing, and it's acknowledged
  just when it has the same tally. Whatever is acknowledged is in the data, and a refusal leaves no trace.
- A new upload is saved just when it has no blank species, its plot is free and it's within the quotas.
- No route removes or alters a saved upload, except to withdraw it, and none undoes that. Saving one
  takes its device's live key, and withdrawing one takes the office's role.
- Every route asks for the office's role, except the tablets' two, `/login`, `/logout`, `/password`
  and `/healthz`.
- What the reply to an upload says depends on nothing that's stored, beyond whether it's saved, resent
  or refused, and why. A tablet's highest sequence number is the highest of its own.

**Sales and aliases**
- Closing saves each stand's acres, its uploads that aren't withdrawn, and the aliases of that moment.
  No route changes or removes a closed sale, and within one release its table never changes.
- An open sale is never out of date, and a closed one is whenever its stands' uploads have changed.
- Given a sale's plots, its rows count just their own trees, and have standard errors unless a stand has
  a single plot. The cells that are written to its sheet have its table's figures.
- Given a list of aliases, each tree under a code takes that code's species, and nothing else about a
  tally changes. A stand's rows for all species are the same under any list.

The server also checks, as it runs, the ranges of what's sent, that a list of aliases has no clash, and
that no plot has two tallies that count.

## What's only tested

`stet test --scripts` tries these on examples and on drawn inputs, and compares many with plain models.

- **Routes.** The server starts with the routes that the proofs are about, and each reads its request
  rightly, knows its caller and sends what the proved code made. That includes logins, revoked keys, the
  lists, the order of rows, the JSON's names and the sheet's headings and quoting.
- **Figures.** A stand's trees per acre are within rounding of the exact values. A sale's table is made
  from the right uploads and aliases, is refused when it should be, and has the right figures per acre,
  totals and error percents.
- **Species.** The tests say which species are blank, which spellings share a row, and that a code
  matches however it's typed. They also check that a list of aliases is saved as it was sent, can be
  sent back, and changes none of a sale's rows for all species.
- **Closed sales.** One isn't out of date while its uploads are the same. One sale's bytes are pinned,
  so that a later release can't change them unnoticed.
- **Failures.** Whatever was acknowledged outlasts crashes, power loss and a bad disk, and requests that
  race count once. A copy of a stopped server's data works as the original did.
- **Privacy.** While memory and the disk have room, a tablet gets the same replies from the whole server
  whatever the sales, the aliases and other tablets' tallies are, unless it tries a plot that's taken or
  a stand that's full. Nothing checks how long a reply takes.
- **Old data.** What an earlier release saved still counts and can be resent. The tests make that data
  with a copy of the old rules, and not with an old build.
- **Limits.** The quotas use the right totals of trees. test/largest.py fills stands, sales and aliases
  to their limits on the built server, but a device's quotas are tried only with small limits.
