# Reviews

## 2027-01-07, of 9c203cb: no bug found

Tried on the built server:
- **Figures.** 500 drawn sales and a stand of each, with drawn aliases, against a separate model in
  exact fractions. All 13,789 rows agreed to the last digit, in the JSON and the sheet. Each sale was
  then closed, and was byte for byte the same after other aliases, withdrawals and a kill.
- **Input.** Numbers at and past their limits and in odd forms, missing, repeated and unknown fields,
  names that begin with one another, paging, and species that look like formulas or totals.
- **Spelling.** Each letter with a case or an accent, and 15,000 drawn mixes of marks and unseen
  characters. An alias spells each just as a table does, and spelling it again changes nothing.
- **Callers.** Strangers and tablets on the office's routes, a device named `office`, a key revoked
  in mid-upload, repeats, and 64 copies or rivals of an upload, 16 at a time.
- **Storage.** Six kills while busy lost none of 5,354 acknowledged uploads. With each data file cut
  short, altered or missing, the server had every tally or refused to start. It works through a link,
  and a second server can't open the same data.
- **Size.** Tables of 200,000 rows took 7 s at worst, with species that grow when they're spelled.
  The largest figures fit, and an upload isn't held up by eight large tables at once.

### For the owner to decide
1. **Should a full server still give its tables?** README.md warns that one tablet can fill memory and
   stop uploads, but reports stop too, and sooner. With STET_MEMORY=256M, a closed sale of 10,000 plots
   had its table. Another tablet then sent 1,200 uploads of 500 trees with 60-character species, to
   other stands, and all were saved. The sale's sheet now got 503, and still did after a restart.
   Withdrawn tallies stay in memory, so the office's only way out is more of it.
2. **Should a change of aliases make a closed sale `out_of_date`?** This is the open question in
   NOTES.md. Close a sale with one plot of DF and one of PSME, and then list PSME as DF. The sale still
   gives DF 10.000 square feet per acre, where a new one gives 20.000, and `out_of_date` stays false.
   No route shows which aliases it was closed with.
3. **Should the sheet mark a species that looks like a date?** `MAR12` is written with no ', though
   `012` and `1-2` get one. The csv library says that a spreadsheet reads it as a date. No spreadsheet
   was tried.
4. **Should the list that GET gives always be fit to PUT back?** A code of sixty `ß` is saved as 120
   `S`, and sending that list back gets 400. NOTES.md allows it, and no likely code is so long.

## 2027-01-07, of f447f8c: one small bug, in data from the first release

### The bug
**A resend of an acknowledged upload gets 400, if one of its species has nothing that can be seen.**
- **Input.** On a build of dc7da54, the first release, a tablet sends this and gets 201, and then 200
  for a resend. Start today's build on that data, and send it again with the same key.

      {"sequence": 1, "stand": "m", "plot": 1, "basal_area_factor": 20,
       "trees": [{"species": "\u200b", "diameter": 12}]}

- **Right answer.** 200, since NOTES.md says "A resend is recognized for good".
- **What it did.** 400, `trees[0].species: must be 1 to 60 characters`. So the tablet is told that its
  tally is refused, though it's saved and still counts. The sheet has that tree under an empty species,
  as `,12,1,1,25.465,,20.000,`, and an alias for it gets 400. `\u0000` and `\u00ad` do the same.
- **Reach.** No tally is lost and no figure is wrong. Today's build refuses such a species in a new
  upload, so only older data can have one.

### What else was tried
On the built server, where the last review didn't look:
- **Releases.** Data from builds of dc7da54 and dcceed7 kept its plots, keys and withdrawals, and its
  sales were byte for byte the same, also after 25 kills during startup. The other 300 resends got
  200. Both older builds refuse today's data, and leave it whole.
- **Accounts.** Logouts and a new password across a kill, a second OFFICE_NAME, a stranger's guesses
  behind a proxy, 1,500 devices, 300 new keys for one, and 16 requests racing for a device's key.
- **HTTP.** Idempotency keys that are repeated or reused, broken JSON and encodings, odd paths and
  cursors, abandoned downloads, and 600 stalled uploads, which held up nobody.
- **Real quotas.** One device saved 100,000 uploads and 1,000,000 trees, and the next was refused, even
  after a withdrawal or a restart. With 200 closed sales of 10,000 plots as well, listing them took
  1.3 s and a restart 1.5 s. Paging a full stand gave each plot once.
- **Storage.** Four SIGTERMs while busy lost none of 11,279 acknowledged uploads. A file that can't grow
  gives 507, and uploads go on once it can. With the journal removed, cut short or replaced while in
  use, uploads get 503. With memory full, resends, logins and revoking a key still work.

### For the owner to decide
The last review's four questions stand.
1. **Should `/healthz` fail while nothing can be saved?** With the journal removed or replaced, every
   upload got 503, and `/healthz` still gave 200 `ok`. Only the log and the tablets show the trouble.
2. **Should README.md say to stop the server before moving its data?** `mv data old && cp -a old data`
   amid about 1,000 uploads a second left 1 to 14 acknowledged tallies in `old` alone. The server then
   refused uploads, and a restart on `data` gave no warning that those were missing. At 50 a second or
   fewer, none was missing in three runs. README.md says nothing of moves or backups.
3. **Should README.md name 503 as well as 507 for full memory?** With 256 MB, uploads of 500 of the
   longest species got 503 with `retry-after: 1`, 61 times in a row, while smaller ones were still
   saved. Those got 507 only later.
